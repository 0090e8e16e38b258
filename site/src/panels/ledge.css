.keeping { display: grid; gap: 0.4rem; }
#places, small { color: var(--faded); }
ul { display: grid; grid-template-columns: repeat(auto-fill, minmax(min(19rem, 100%), 1fr)); gap: 0.5rem; margin: 0; padding: 0; }

.spare {
  display: flex;
  align-items: center;
  gap: 0.5rem;
  margin: 0;
  padding: 0.3rem 0.5rem;
  border: 2px dashed #d9c391;
  border-radius: var(--radius);
  font-size: 0.875rem;
  line-height: 1.25;
  --portrait: 2.6rem;
}

.kept { border: 2px solid var(--sea); background: var(--shallows); }
.particulars, .particulars > span { display: grid; }
small, em { font-size: 0.76rem; }
em { color: var(--coral); }
.fate { display: grid; flex: none; gap: 0.1rem; width: 5rem; margin-inline-start: auto; text-align: center; }
