.scene { display: block; width: 100%; border-radius: 1rem; user-select: none; }
.shadow { fill: #2f5a58; opacity: 0.2; }
text { text-anchor: middle; font-weight: 700; }
.name { font-size: 17px; fill: #22454d; }
.name.cramped { fill: #a82f1b; }

@media (width < 40rem) {
  .name { font-size: 26px; }
}
