@import "stet/look";

@palette { color: #0f6f80; gray: warm }

:root {
  --font-heading: "Iowan Old Style", "Palatino Linotype", Palatino, Georgia, serif;
  --radius: 0.7rem;
  --paper: #fbf4e4;
  --panel: #fffdf7;
  --rule: #e6dac0;
  --ink: #1d3b44;
  --faded: #5c6c6d;
  --sea: #0f6f80;
  --shallows: #e0f3ee;
  --coral: #b23a22;
  --blush: #fde6dc;
  --gold: #8a5d00;
  --sunlight: #ffefc2;
}

body { background: var(--paper); }
main { color: var(--ink); }
h1, h2, h3, p { margin: 0; }
