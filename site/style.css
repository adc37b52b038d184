@import "stet/look";

@palette { color: #3f6647; gray: warm }

:root {
  --font-carved: "Iowan Old Style", "Palatino Linotype", Palatino, "Liberation Serif", serif;
  --font-heading: var(--font-carved);
  --radius: 0.45rem;
  --bar-height: 3.5rem;
  --ground: light-dark(#eceee4, #171a16);
}

.person-0 { --person: light-dark(#8a5a00, #f0c05a); }
.person-1 { --person: light-dark(#176a8a, #7ccbec); }
.person-2 { --person: light-dark(#8d3f86, #e9a2e0); }
.person-3 { --person: light-dark(#3b7029, #a3d98a); }
.person-4 { --person: light-dark(#a3482a, #f5a283); }
.person-5 { --person: light-dark(#5350b0, #b3b1fa); }

.carved { font-family: var(--font-carved); font-size: 1.05rem; }

/* The tools under the stone, which stay in reach while a tall one is scrolled. */
.tool-tray {
  position: sticky;
  bottom: 0;
  display: grid;
  grid-template-columns: minmax(0, 1fr);
  gap: 0.45rem;
  padding: 0.5rem 0.75rem 0.75rem;
  border-block: 1px solid var(--border);
  background: var(--card);
}
