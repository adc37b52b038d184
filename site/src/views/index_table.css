.index { max-width: 76rem; margin-inline: auto; padding: 1.25rem 1rem; }

header { display: flex; flex-wrap: wrap; align-items: center; gap: 0.75rem 1.25rem; margin-bottom: 1rem; }
hgroup { margin-inline-end: auto; }
h2 { font: 700 1.5rem var(--font-carved); }
label { display: flex; align-items: center; gap: 0.5rem; }
label input { width: 6.5rem; }

.link { text-align: start; }

@media screen {
  .families { max-height: max(20rem, 100dvh - 11rem); }
}
