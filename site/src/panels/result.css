.result { display: flex; flex-direction: column; gap: 0.75rem; --link-width: clamp(3.3rem, 5.6vw, 5rem); }
button { align-self: start; margin-top: auto; }
