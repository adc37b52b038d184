.help { width: min(40rem, 100vw - 2rem); max-width: none; }
h2 { outline: none; }

.readings { display: grid; grid-template-columns: auto 1fr; gap: 0.25rem 1rem; align-items: baseline; }
.readings dt { color: var(--foreground); }
.readings dd { margin: 0; }

.keys { display: grid; grid-template-columns: repeat(auto-fit, minmax(10.5rem, 1fr)); column-gap: 1.5rem; }
