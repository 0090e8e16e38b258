.guide { width: min(52rem, 100vw - 1.5rem); max-width: none; background: var(--panel); color: var(--ink); }
header { display: flex; align-items: center; justify-content: space-between; }
h3 { font-family: var(--font-heading); font-size: 1.15rem; }
ol { margin-block: 0.5rem 0.75rem; }
ul { display: grid; grid-template-columns: repeat(auto-fit, minmax(7.4rem, 1fr)); gap: 0.5rem; margin-block: 0.6rem; padding: 0; }
ul li { display: grid; justify-items: center; align-content: start; margin: 0; text-align: center; --portrait: 3.6rem; }
small { color: var(--faded); font-size: 0.72rem; }
.fits li { padding: 0.35rem; border-radius: var(--radius); background: var(--blush); }
.ranks li { padding: 0.35rem; border-radius: var(--radius); background: var(--sunlight); }
.fits .comfy { background: var(--shallows); }
