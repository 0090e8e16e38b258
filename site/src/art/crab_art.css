.crab {
  --skin: hsl(var(--hue) 80% 63%);
  stroke: hsl(var(--hue) 55% 22%);
  stroke-width: 1.8;
  stroke-linecap: round;
  stroke-linejoin: round;
}

.body { fill: var(--skin); }
.tail { fill: hsl(var(--hue) 85% 85%); }
.cheek { fill: #fff; opacity: 0.35; stroke: none; }
.mouth { fill: none; stroke-width: 2; }
.limb-edge { fill: none; stroke-width: 6.6; }
.limb { fill: none; stroke: var(--skin); stroke-width: 3.4; }
.sweat { fill: #e6f9ff; stroke: #2f7fa6; stroke-width: 1.3; }
.eye, .claw, .legs { transform-box: fill-box; transform-origin: center; }

/* Only the crabs in the pool fidget, and each keeps its own time. */
@media (prefers-reduced-motion: no-preference) {
  :global(.scene) .eye { animation: blink 5.3s calc(var(--beat) * -1.15s) infinite; }
  :global(.scene) .claw { animation: wave 3.1s calc(var(--beat) * -0.9s) ease-in-out infinite; }
  .walking .legs { animation: scuttle 0.14s linear infinite alternate; }
  .walking .offbeat { animation-direction: alternate-reverse; }
}

@keyframes blink { 0%, 94%, 100% { scale: 1 1; } 97% { scale: 1.1 0.3; } }
@keyframes wave { 50% { rotate: 16deg; translate: 0 -2px; } }
@keyframes scuttle { from { transform: skewX(-22deg); } to { transform: skewX(22deg); } }
