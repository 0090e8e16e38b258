.beach { display: flex; flex-direction: column; gap: 0.75rem; outline: none; }
#refusal { color: var(--coral); }
.finds { display: grid; grid-template-columns: repeat(auto-fit, minmax(9.5rem, 1fr)); gap: 0.6rem; }

.find {
  display: grid;
  grid-template-columns: auto auto;
  align-items: center;
  justify-content: center;
  gap: 0 0.4rem;
  padding: 0.45rem 0.4rem 0.35rem;
  font-size: 0.875rem;
  line-height: 1.3;
  --portrait: 4rem;
}

.find > span { display: grid; }
.find > :global(.tick) { inset: 0.3rem auto auto 0.3rem; display: grid; font-size: 1.1rem; }

/* The look would put everything in a radio button's label in its second column. */
.find > :global(*) { grid-area: auto; }
.find > small { grid-column: 1 / -1; color: var(--faded); font-size: 0.8rem; text-align: center; }

.find em {
  position: absolute;
  inset: -0.6rem 0.5rem auto auto;
  padding: 0.1rem 0.5rem;
  border-radius: 1rem;
  background: var(--sea);
  color: white;
  font-size: 0.7rem;
  font-style: normal;
}

footer { display: flex; flex: 1; flex-wrap: wrap; gap: 0.75rem 1.25rem; }
.forecast { display: grid; flex: 100 1 20rem; align-content: start; gap: 0.3rem; }
.forecast strong { font-size: 1.05rem; }
.verdict { display: flex; flex-wrap: wrap; align-items: center; gap: 0.25rem 0.6rem; }
mark { padding: 0.15rem 0.5rem; background: var(--sunlight); color: var(--gold); font-weight: 600; }
.choices { display: grid; flex: 1 0 10rem; align-content: start; gap: 0.4rem; }
