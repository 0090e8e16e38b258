.family { display: flex; flex-direction: column; padding-bottom: 0.3rem; }
/* A snack can change the height of a forecast that has two chains, and the rows mustn't follow. */
.unstretched { align-self: start; }
.advice { margin-block: 0.1rem 0.5rem; color: var(--faded); font-size: 0.82rem; line-height: 1.35; }
#snacks { display: flex; align-items: center; align-self: center; gap: 0.2rem; margin-inline-start: auto; color: var(--ink); font-weight: 600; }
.snack { display: flex; color: #e2603c; font-size: 1.1rem; }
.eaten { color: var(--rule); }

ol { display: grid; flex: 1; margin: 0; padding: 0; }

li {
  display: grid;
  grid-template: "face who undo" "face homes feed" / 2.7rem minmax(0, 1fr) 2.8rem;
  align-content: center;
  align-items: center;
  gap: 0.15rem 0.45rem;
  margin: 0;
  padding-block: 0.3rem 0.4rem;
  border-top: 1px solid var(--rule);
  outline: none;
  line-height: 1.2;
}

.face { grid-area: face; display: flex; --portrait: 2.7rem; }
.who { grid-area: who; display: flex; flex-wrap: wrap; align-items: baseline; justify-content: space-between; gap: 0 0.3rem; }
.likes, small { color: var(--faded); font-size: 0.74rem; }
.likes b { color: var(--ink); }

.homes { grid-area: homes; display: grid; grid-template-columns: minmax(0, 1fr) 0.9rem minmax(0, 1fr); align-items: center; gap: 0.1rem; font-size: 0.8rem; }
.home { display: flex; align-items: center; gap: 0.25rem; padding: 0.1rem 0.25rem; border-radius: 0.55rem; background: var(--shallows); white-space: nowrap; --portrait: 1.9rem; }
.home > span { display: grid; }
.home small { overflow: hidden; text-overflow: ellipsis; }
.cramped { background: var(--blush); }
.cramped .fit { color: var(--coral); }
.staying { display: grid; grid-column: 3; padding-inline-start: 0.25rem; }
.arrow { display: flex; color: var(--sea); }

.feed { grid-area: feed; min-height: 2.1rem; padding: 0; border: 1px solid #e9b9a6; background: white; color: var(--coral); font-size: 0.8rem; font-weight: 600; }
.feed:enabled:hover { border-color: var(--coral); }
.fed { background: var(--coral); color: white; opacity: 1; }
.undo { grid-area: undo; justify-content: center; min-height: 0; margin-top: -0.5rem; padding-top: 0.5rem; font-size: 0.74rem; line-height: 1.2; text-align: center; }

#tally { position: fixed; inset: auto 0 0; z-index: 2; display: grid; place-content: center; height: var(--tally-height); background: var(--ink); color: white; font-size: 0.9rem; }

@media (width >= 64rem) {
  #tally { display: none; }
}

@media (width < 30rem) {
  .family { padding-inline: 0.6rem; }
  .who { font-size: 0.82rem; }
  .likes { font-size: 0.7rem; }
  .species { display: none; }
}
