.bar {
  display: flex;
  flex-wrap: wrap;
  align-items: center;
  gap: 0.25rem 1.5rem;
  min-height: var(--bar-height);
  padding: 0.35rem 1rem;
  border-bottom: 1px solid var(--border);
}

h1 { margin: 0; padding-left: 1.9rem; font-size: 1.2rem; line-height: 1.6rem; background: url(/icon.svg) 0 50% / 1.5rem no-repeat; }

.tools { display: flex; gap: 0.25rem; margin-inline-start: auto; }
.bar :global([role="tablist"]) { border: 0; box-shadow: none; }
.screen { margin: 0; padding: 0; }

@media (max-width: 30rem) {
  .bar { column-gap: 0.5rem; }
  .tools :global(button) { padding-inline: 0.5rem; }
  .tools :global(svg) { display: none; }
}
