header { display: flex; flex-wrap: wrap; align-items: center; gap: 0.5rem 1.25rem; }
hgroup { margin-inline-end: auto; }
h1 { font-size: clamp(1.6rem, 4vw, 2rem); line-height: 1.1; }
hgroup p { margin: 0; color: var(--faded); }
#visit { font-size: 0.85rem; font-weight: 600; }
#pearls { display: flex; align-items: center; gap: 0.4rem; font-size: 1.15rem; font-weight: 700; }
.tools { display: flex; flex-wrap: wrap; margin-inline-start: -0.75rem; }

.days { display: flex; gap: 3px; }
.days span { width: 9px; height: 9px; border-radius: 50%; background: var(--rule); }
.days .today { box-shadow: inset 0 0 0 2px var(--sea); }
.days .past { background: var(--sea); }
.days .perfect { background: #eda91f; box-shadow: none; }

@media (width < 30rem) {
  .tools { margin-inline-start: -0.35rem; }
  .tools button:not(.icon) { padding-inline: 0.35rem; font-size: 0.8rem; }
}
