.letters { display: grid; grid-template-columns: repeat(10, minmax(0, 1fr)); gap: 0.25rem; }
.letters button { min-width: 0; padding-inline: 0; }
