.invitation, small { color: var(--faded); }
.pages { display: grid; grid-template-columns: repeat(auto-fill, minmax(min(13rem, 45%), 1fr)); gap: 0.7rem; margin-top: 0.75rem; }

article { position: relative; display: flex; flex-direction: column; align-items: center; padding-inline: 0.7rem; text-align: center; --portrait: 5.2rem; }
.vacant { border-style: dashed; border-color: #cdbd98; background: none; }
.tag { align-self: end; margin-bottom: -0.6rem; font-size: 0.72rem; }
h3 { font-family: var(--font-heading); font-size: 1.1rem; }
.whereabouts { margin-block: 0.2rem 0.5rem; color: var(--sea); font-weight: 600; }
.vacant .whereabouts { color: var(--faded); font-style: italic; font-weight: 400; }

.asked { position: absolute; inset: 0.8rem auto auto 0.7rem; padding: 0.1rem 0.6rem; border-radius: 1rem; background: var(--sea); color: white; font-size: 0.72rem; }
article:has(.asked) { border: 1px solid var(--sea); box-shadow: 0 0 0 1px var(--sea); }
button { width: 100%; height: auto; margin-bottom: 0.5rem; padding: 0.25rem; border: 1px solid var(--sea); background: white; color: var(--sea); white-space: normal; }
#prospects { margin-bottom: 0.5rem; }

ol { width: 100%; margin: 0; padding: 0; }
li { display: flex; align-items: center; gap: 0.35rem; margin: 0; padding-block: 0.15rem; border-top: 1px solid var(--rule); --portrait: 1.3rem; }
li small { margin-inline-start: auto; font-size: 0.72rem; text-align: end; }
