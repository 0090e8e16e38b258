.keeping, .setting-out { display: grid; gap: 0.4rem; }
.muted, small { color: var(--faded); }
.keeping { flex: 100 1 20rem; }
ul { display: grid; gap: 0.4rem; max-width: 22rem; margin: 0; padding: 0; }

.spare {
  display: flex;
  align-items: center;
  gap: 0.5rem;
  margin: 0;
  padding: 0.3rem 0.5rem;
  font-size: 0.875rem;
  line-height: 1.25;
  --portrait: 2.6rem;
}

li.spare { border: 2px dashed var(--wet-sand); border-radius: var(--radius); }
li.kept { border: 2px solid var(--sea); background: var(--shallows); }
.particulars, .particulars > span { display: grid; }
small, em { font-size: 0.76rem; }
em { color: var(--coral); }
.fate button { border: 1px solid var(--sea); background: white; color: var(--sea); }
.fate { display: grid; flex: none; gap: 0.1rem; width: 5rem; margin-inline-start: auto; text-align: center; }

.options { display: flex; flex-wrap: wrap; gap: 0.5rem; }
label.spare { flex: 1 1 16rem; min-height: 2.75rem; padding-inline-start: 1.4rem; }
label.spare:first-child { flex: 0 0 auto; padding-inline-end: 1rem; }
label.spare > :global(.tick) { inset: 0.2rem auto auto 0.25rem; font-size: 1rem; }
