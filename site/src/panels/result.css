.result { display: flex; flex-direction: column; gap: 0.75rem; --link-width: var(--wide-link); }
button { align-self: start; margin-top: auto; }
