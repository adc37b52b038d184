.index { max-width: 76rem; margin-inline: auto; padding: 1.25rem 1rem; }

header { display: flex; flex-wrap: wrap; align-items: center; gap: 0.75rem 1.25rem; margin-bottom: 1rem; }
hgroup { margin-inline-end: auto; }
h2 { font: 700 1.5rem var(--font-carved); }
label { display: flex; align-items: center; gap: 0.5rem; }
label input { width: 6.5rem; }

.link { text-align: start; }

/* By default the table's box is wider than the table, and a shaded row spreads into that room. */
.families { margin-inline: 0; padding-inline: 0; }
.families :global(.table-group > td) { box-shadow: none; }

/* The margin only counts on a phone, where a row is a card and its cells are under the name. */
.families :global(tr > :first-child) { padding-inline-start: 0.75rem; }
.families :global(tr > :not(:first-child)) { margin-inline-start: 0.75rem; }

/* A heading starts where the names do, so its arrow goes after it. */
.families :global(.table-group button) { position: static; margin-inline: -0.375rem; padding-inline: 0.375rem; }
.families :global(.table-group .table-icon) { order: 1; }

@media print {
  .families :global(.table-group .table-icon) { display: none; }
}

@media screen {
  .families { max-height: max(20rem, 100dvh - 11rem); }
}
