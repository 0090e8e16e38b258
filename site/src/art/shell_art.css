.shared { position: absolute; width: 0; height: 0; }

/* A heavy shell is darker than a light one, and has a thicker lip. */
.shell { stroke: hsl(var(--hue) 42% 24%); stroke-width: 1.8; stroke-linejoin: round; }
.wall { fill: hsl(var(--hue) 78% 80%); stroke: none; }
.marking { fill: none; stroke: hsl(var(--hue) 62% 58%); stroke-linecap: round; }
.heavy .wall { fill: hsl(var(--hue) 58% 54%); }
.heavy .marking { stroke: hsl(var(--hue) 80% 88%); }
.spines { fill: hsl(var(--hue) 75% 88%); }
.lip { fill: hsl(var(--hue) 80% 93%); }
.hollow { fill: hsl(var(--hue) 38% 22%); stroke: none; }
