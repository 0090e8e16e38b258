/* The page is only as wide as lets the pool and the beach share the window's height. */
main { display: grid; grid-template-columns: minmax(0, 1fr); gap: 0.9rem; max-width: clamp(76rem, 200vh - 18rem, 96rem); margin: auto; padding: 0.9rem clamp(0.6rem, 2vw, 1.5rem) 3rem; background: none; color: var(--ink); }
.board { display: grid; grid-template-columns: minmax(0, 1fr) 27.5rem; gap: 0.9rem; }
.shore { display: grid; grid-template: auto 1fr / minmax(0, 1fr); gap: 0.9rem; }

@media (width < 64rem) {
  .board { grid-template-columns: minmax(0, 1fr); }
}
