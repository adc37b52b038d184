.letters { display: grid; grid-template-columns: repeat(10, minmax(0, 1fr)); gap: 0.25rem; }
.letters button { min-width: 0; padding-inline: 0; }

.next-steps { display: flex; flex-wrap: wrap; gap: 0.3rem; }
.next-steps :global(button) { flex: auto; }

/* There may be three, and on a phone they lie over the stone that's being typed on. */
.alert { margin: 0; padding-block: 0.3rem; }
