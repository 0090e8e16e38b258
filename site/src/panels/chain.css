ol { display: flex; flex-wrap: wrap; gap: 0.2rem 0.6rem; margin: 0; padding: 0; list-style: none; }
li { position: relative; display: grid; width: var(--link-width, 3rem); margin: 0; font-size: 0.72rem; text-align: center; }
li + li::before { content: "›"; position: absolute; inset: 35% auto auto -0.55rem; color: var(--sea); font-size: 1rem; }
.pending { opacity: 0.25; filter: grayscale(1); }
svg { width: 100%; }

.chains { display: flex; flex-wrap: wrap; gap: 0.5rem 1.25rem; }
.chains > div { display: grid; align-content: start; gap: 0.3rem; }
.chains:has(#second-chain) { --link-width: 3rem; }
.heading { font-size: 0.85rem; }
#leftover, #second-leftover { color: var(--faded); }
