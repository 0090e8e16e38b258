.result { display: flex; flex-direction: column; gap: 0.75rem; }
button { align-self: start; margin-top: auto; }
