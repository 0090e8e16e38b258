.commentary { display: flex; flex-direction: column; gap: 0.75rem; min-height: 12rem; --link-width: var(--wide-link); }
p { margin-top: auto; padding: 0.6rem 0.8rem; border-radius: var(--radius); background: var(--paper); }
.commentary > header { flex-wrap: nowrap; }
button { flex: none; margin-inline-start: auto; }
