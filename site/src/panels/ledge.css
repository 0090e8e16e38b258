.keeping, .setting-out { display: grid; gap: 0.4rem; }
.muted, small { color: var(--faded); }
.keeping { flex: 100 1 20rem; }
ul { display: grid; gap: 0.4rem; max-width: 22rem; margin: 0; padding: 0; }

.spare {
  display: flex;
  align-items: center;
  gap: 0.5rem;
  margin: 0;
  padding: 0.3rem 0.5rem;
  border: 2px dashed #d9c391;
  border-radius: var(--radius);
  font-size: 0.875rem;
  line-height: 1.25;
  --portrait: 2.6rem;
}

.kept { border: 2px solid var(--sea); background: var(--shallows); }
.particulars, .particulars > span { display: grid; }
small, em { font-size: 0.76rem; }
em { color: var(--coral); }
.fate button { border: 1px solid var(--sea); background: white; color: var(--sea); }
.fate { display: grid; flex: none; gap: 0.1rem; width: 5rem; margin-inline-start: auto; text-align: center; }

.options { display: flex; flex-wrap: wrap; gap: 0.5rem; }
label.spare { position: relative; flex: 1 1 16rem; min-height: 2.75rem; padding-inline-start: 1.4rem; border: 2px solid transparent; background: #f7ebcf; font-weight: 400; }
label.spare:first-child { flex: 0 0 auto; padding-inline-end: 1rem; }
label.spare:hover { border-color: #d9c391; }
label.spare:has(:checked) { border-color: var(--sea); background: var(--shallows); }
label.spare:has(:focus-visible) { outline: 2px solid var(--sea); outline-offset: 2px; }
label.spare input { position: absolute; inset: 0; z-index: 1; width: 100%; height: 100%; margin: 0; opacity: 0; cursor: pointer; }
.tick { position: absolute; inset: 0.2rem auto auto 0.25rem; color: var(--sea); font-size: 1rem; }
