.surface { stroke: #f4fffc; stroke-width: 4; }
.pebble { fill: #6f8a78; opacity: 0.22; }
.barnacle { fill: #2b475e; stroke: #b4c9cf; stroke-width: 4; }
.tentacle { fill: none; stroke-width: 6.5; stroke-linecap: round; }
.starfish { fill: #f58a54; stroke: #f58a54; stroke-width: 6; stroke-linejoin: round; }
.starfish-dots { stroke: #ffe3c0; stroke-width: 2.6; stroke-linecap: round; stroke-dasharray: 0 6; }
.bubble { fill: #fff3; stroke: #fffa; stroke-width: 1.2; opacity: 0; }
.school { fill: #1f8399; opacity: 0.55; }

@media (prefers-reduced-motion: no-preference) {
  .surface { animation: ripple 9s linear infinite; }
  .swaying { animation: sway 4s calc(var(--beat) * -1.1s) ease-in-out infinite alternate; }
  .sunbeams { animation: shimmer 6s ease-in-out infinite alternate; }
  .bubble { animation: rise 9s calc(var(--beat) * -2.3s) ease-in infinite; }
  .school { animation: swim 48s -20s linear infinite; }
}

@keyframes ripple { to { translate: 200px 0; } }
@keyframes sway { from { transform: skewX(-6deg); } to { transform: skewX(6deg); } }
@keyframes shimmer { to { opacity: 0.5; translate: 24px 0; } }
@keyframes rise { 15%, 90% { opacity: 1; } to { translate: 12px -176px; } }
@keyframes swim { from { translate: -480px 10px; } to { translate: 660px -10px; } }
