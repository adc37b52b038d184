/* Suggestions are dashed, here and on the stone, where marks are solid. */
.suggestions {
  container-type: inline-size;
  display: grid;
  gap: 0.5rem;
  padding: 0.6rem 0.75rem;
  border: 2px dashed var(--border);
  border-radius: var(--radius);
  overflow-wrap: anywhere;
}

header { display: flex; align-items: center; gap: 0.4rem; }
header p { flex: 1; }
p, ul { margin: 0; }
ul { padding: 0; list-style: none; }

li {
  display: grid;
  grid-template-columns: minmax(0, 1fr) auto auto;
  align-items: center;
  gap: 0.25rem;
  padding-block: 0.45rem;
  border-top: 1px solid var(--border);
}

li.shared { --person: var(--foreground); }
.words { grid-column: 1 / -1; }
.words small { display: block; font-size: 0.8rem; line-height: 1.35; }
.kind { margin-inline-end: 0.5rem; font-size: 0.7rem; letter-spacing: 0.06em; text-transform: uppercase; color: var(--muted-foreground); }
select { width: 100%; min-width: 0; color: var(--person); text-overflow: ellipsis; }

@container (min-width: 30rem) {
  li { grid-template-columns: minmax(0, 1fr) 11.5rem auto auto; }
  .words { grid-column: 1; }
  select { min-height: 2rem; font-size: 0.8rem; }
}
