.marking-bar {
  --person: var(--foreground);
  position: sticky;
  bottom: 0;
  display: grid;
  grid-template-columns: minmax(0, 1fr);
  gap: 0.45rem;
  padding: 0.4rem 0.75rem 0.75rem;
  border-block: 1px solid var(--border);
  background: var(--card);
}

.prompt { display: flex; align-items: center; gap: 0.6rem; height: 2.25rem; margin: 0; font-size: 0.875rem; line-height: 1.2; }
.prompt q { overflow: hidden; text-overflow: ellipsis; white-space: nowrap; font-weight: 700; line-height: 2; }
.prompt button { margin-inline-start: auto; flex: none; }

.targets, .kinds { display: flex; flex-wrap: wrap; gap: 0.3rem; }
.kinds button { flex: auto; }

.target { border-color: var(--person); border-radius: 1rem; color: var(--person); }
.target[aria-pressed="true"] { background: var(--person); color: var(--card); }

@media (max-width: 30rem) {
  .kinds button { flex-basis: 30%; }
}
