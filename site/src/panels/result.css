.result { display: flex; flex-direction: column; gap: 0.5rem; outline: none; --link-width: var(--wide-link); }

/* The button stays clear of where "Bring it home" was, so a double click can't turn the tide. */
footer { display: flex; flex-flow: row-reverse wrap; align-items: start; gap: 0.75rem 1.25rem; margin-top: auto; }
button { flex: 1 0 10rem; }
