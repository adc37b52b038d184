.workbench { display: grid; grid-template-columns: minmax(0, 1fr); }

.stone { display: flex; flex-direction: column; background: var(--ground); }
.toolbar { display: flex; align-items: center; gap: 0.25rem; padding: 0.6rem 0.75rem; }
.toolbar input { flex: 1; min-width: 0; }
.toolbar :global(button) { flex: none; }
.toolbar [aria-pressed] { background: var(--card); }
.toolbar [aria-pressed="true"] { background: var(--primary); color: var(--primary-foreground); }
.plot { flex: 1; padding: 0.25rem 0.75rem 0.75rem; }
.people { display: grid; gap: 0.75rem; align-content: start; padding: 1rem; outline: none; }

@media (min-width: 48rem) {
  .workbench { grid-template-columns: repeat(2, minmax(0, 1fr)); }
  .workbench > :global(nav), .empty { grid-column: 1 / -1; }
  .stone { align-self: start; }
}

/* With room for three columns, each scrolls by itself, so the stone stays beside its people. */
@media screen and (min-width: 68.01rem) {
  .workbench { grid-template: minmax(0, 1fr) / 14rem minmax(0, 1fr) minmax(0, 1.12fr); height: calc(100dvh - var(--bar-height)); }
  .workbench > :global(nav) { grid-column: 1; }
  .empty { grid-column: 2 / -1; align-self: center; }
  .stone { align-self: stretch; border-inline: 1px solid var(--border); }
  .plot, .people { position: relative; overflow-y: auto; }
}
