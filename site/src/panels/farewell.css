.farewell { display: flex; flex-wrap: wrap; align-items: center; justify-content: space-between; gap: 1rem 1.5rem; padding: 1.1rem 1.4rem; border-color: #edc86e; background: var(--sunlight); }
h2 { font-size: 1.9rem; outline: none; }
dl { display: flex; gap: 1.5rem; margin: 0; }
dt { color: var(--gold); }
dd { margin: 0; font-size: 1.7rem; font-weight: 700; line-height: 1.2; }
#treasure { display: flex; align-items: center; gap: 0.6rem; max-width: 17rem; --portrait: 4.2rem; }
.again { display: grid; gap: 0.4rem; }
