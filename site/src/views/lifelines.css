.lifelines {
  --person: var(--muted-foreground);
  display: grid;
  grid-template-columns: fit-content(6rem) 1fr;
  gap: 0.3rem 0.9rem;
  align-items: center;
  margin: 0;
  padding: 0 1rem 0 0.25rem;
  font-size: 0.72rem;
  color: var(--muted-foreground);
}

figcaption { grid-column: 1 / -1; display: flex; align-items: center; justify-content: end; gap: 0.35rem; margin: 0; font-size: inherit; }
figcaption i { width: 0.65rem; height: 0.65rem; margin-left: 0.6rem; }

.name { overflow: hidden; text-overflow: ellipsis; white-space: nowrap; font-weight: 600; color: var(--person); }

.lane, .axis { position: relative; grid-column: 2; height: 1.1rem; }
.lane i { position: absolute; top: 0; bottom: 0; min-width: 6px; }
.lane .life { top: calc(50% - 1px); border-top: 2px solid var(--person); opacity: 0.55; }
.lane .open-ended { border-top-style: dashed; }

.birth, .death { border: 1.5px solid var(--person); border-radius: 2px; }
.birth { background: var(--card); }
.death { background: var(--person); }

.axis { border-top: 1px solid var(--border); }
.axis span { position: absolute; translate: -50%; padding-top: 3px; background: linear-gradient(var(--input) 0 0) top / 1px 4px no-repeat; }
