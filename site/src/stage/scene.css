.scene { display: block; width: 100%; border-radius: 1rem; user-select: none; }
.shadow { fill: #2f5a58; }
text { text-anchor: middle; font-weight: 700; }
/* The pale edge keeps a name readable when a shell passes behind it. */
.name { font-size: 17px; fill: #22454d; stroke: #f6efd2; stroke-width: 5; paint-order: stroke; stroke-linejoin: round; }
.name.cramped { fill: #a82f1b; }
.remark { fill: white; }
.stem { stroke: white; stroke-width: 2.5; stroke-linecap: round; }
.remark text { font-size: 17px; fill: var(--ink); }

@media (width < 40rem) {
  .name { font-size: 26px; }
  .remark { transform: scale(1.15); }
}

.set-out { filter: drop-shadow(0 0 3px #fff) drop-shadow(0 0 9px #ffd24a); }
.hungry :is([data-crab], [data-shell]:not(.on-ledge)) { cursor: pointer; }
.hungry [data-crab]:hover .name { text-decoration: underline; }
.gain { font-size: 20px; fill: #fff; stroke: #17606e; stroke-width: 4; paint-order: stroke; stroke-linejoin: round; }
.morsel { fill: none; stroke: #ff8f6b; stroke-width: 7; stroke-linecap: round; }
.gain, .morsel { opacity: 0; pointer-events: none; }

@media (prefers-reduced-motion: no-preference) {
  .gain { animation: float 2.2s 0.5s ease-out; }
  .remark { animation: pop 0.2s ease-out; }
  .morsel { animation: sink 0.6s ease-in; }
}

@keyframes float { 10%, 70% { opacity: 1; } to { translate: 0 -26px; } }
@keyframes pop { from { scale: 0.3; } }
@keyframes sink { from { translate: 14px -150px; } 20%, 95% { opacity: 1; } }
