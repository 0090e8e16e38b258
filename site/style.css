@import "stet/look";

@palette { color: #0f6f80; gray: warm }

:root {
  --font-heading: "Iowan Old Style", "Palatino Linotype", Palatino, Georgia, serif;
  --radius: 0.7rem;
  --wide-link: clamp(3.3rem, 5.6vw, 5rem);
  --tally-height: 2.25rem;
  --paper: #fbf4e4;
  --panel: #fffdf7;
  --rule: #e6dac0;
  --sand: #f7ebcf;
  --wet-sand: #d9c391;
  --ink: #1d3b44;
  --faded: #5c6c6d;
  --sea: #0f6f80;
  --shallows: #e0f3ee;
  --coral: #b23a22;
  --blush: #fde6dc;
  --gold: #8a5d00;
  --sunlight: #ffefc2;
}

html, body { background: var(--paper); }
h1, h2, h3, p { margin: 0; }
h2 { font-family: var(--font-heading); font-size: 1.3rem; }
button.primary { min-height: 2.75rem; padding-inline: 1.25rem; font-size: 1rem; }

.panel { padding: 0.8rem 1rem; border: 1px solid var(--rule); border-radius: 1rem; background: var(--panel); }
.panel > header { display: flex; flex-wrap: wrap; align-items: baseline; gap: 0.1rem 0.75rem; }
.panel > header p { color: var(--faded); }
.portrait { flex: none; width: var(--portrait, 2.5rem); height: var(--portrait, 2.5rem); overflow: visible; }

.tag { padding: 0.1rem 0.6rem; border-radius: 1rem; background: var(--shallows); color: var(--sea); font-size: 0.85rem; font-weight: 600; white-space: nowrap; }
.tag.gold { background: var(--sunlight); color: var(--gold); }

.pearl {
  display: inline-block;
  width: 1.1em;
  height: 1.1em;
  border-radius: 50%;
  background: radial-gradient(circle at 35% 30%, #fff 10%, #f1dfe9 45%, #a79fc6);
  box-shadow: 0 1px 2px #0005;
}
.hearts { color: #c22f57; }
[role="tab"] { font: 700 1.15rem var(--font-heading); }
[role="tabpanel"] { padding-top: 0.75rem; }
tr { --row-background: var(--panel); }

/* The forecast's bar has the foot of a narrow window, so the focus and the toasts keep above it. */
@media (width < 64rem) {
  html:has(#tally) { scroll-padding-bottom: calc(var(--tally-height) + 0.5rem); }
  .toasts.above-tally { --toasts-inset: auto 1rem calc(var(--tally-height) + 0.5rem) auto; }
}
