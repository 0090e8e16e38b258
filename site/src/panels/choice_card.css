.choice-card { position: relative; border: 2px solid transparent; border-radius: var(--radius); background: var(--sand); font-weight: 400; }
.choice-card:hover { border-color: var(--wet-sand); }
.choice-card:has(:checked) { border-color: var(--sea); background: var(--shallows); }
.choice-card:has(:focus-visible) { outline: 2px solid var(--sea); outline-offset: 2px; }
.choice-card input { position: absolute; inset: 0; width: 100%; height: 100%; margin: 0; opacity: 0; cursor: pointer; }
.tick { position: absolute; color: var(--sea); pointer-events: none; }
