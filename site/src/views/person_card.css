.person {
  display: grid;
  gap: 0.6rem;
  padding: 0.75rem 1rem;
  border: 1px solid var(--border);
  border-top: 3px solid var(--person);
  border-radius: var(--radius);
  background: var(--card);
  overflow-wrap: anywhere;
}

header { display: flex; align-items: center; justify-content: space-between; }
h2 { margin: 0; font: 700 1.3rem var(--font-carved); color: var(--person); }
h2 small { font-size: 1rem; font-style: italic; font-weight: 400; color: var(--muted-foreground); }
p, dl, dd, ul { margin: 0; padding: 0; list-style: none; }
li small { display: block; font-size: 0.8rem; line-height: 1.35; }

dt, .kind { font-size: 0.7rem; letter-spacing: 0.06em; text-transform: uppercase; color: var(--muted-foreground); }

dl { display: grid; grid-template-columns: repeat(auto-fit, minmax(13rem, 1fr)); gap: 0.5rem; }
dl > div { display: block; padding: 0.5rem 0.65rem; border-radius: var(--radius); background: color-mix(in srgb, var(--person) 10%, transparent); }
.range { font-weight: 600; }
details { padding: 0; border: 0; font-size: 0.8rem; }
summary { padding: 0; min-height: 0; font-weight: 400; }

.findings { display: grid; gap: 0.15rem; }
.findings li { display: grid; grid-template-columns: 5.75rem 1fr auto; gap: 0.5rem; align-items: baseline; }

.set-aside .carved { text-decoration: line-through; }
.read-as { font-size: 0.875rem; color: var(--person); }

.actions { display: flex; align-self: start; margin-block: -0.15rem; }
.person :global(button.icon) { color: var(--muted-foreground); }

.contradiction {
  padding: 0.65rem;
  border: 1px solid color-mix(in srgb, var(--destructive) 45%, transparent);
  border-radius: var(--radius);
  background: color-mix(in srgb, var(--destructive) 7%, transparent);
}

.contradiction h3 { display: flex; gap: 0.4rem; align-items: center; margin: 0 0 0.5rem; font: 600 0.95rem var(--font-sans); color: var(--destructive); }
.contradiction > small { display: block; margin-top: 0.5rem; }
.contradiction ul { display: grid; grid-template-columns: repeat(auto-fit, minmax(8rem, 1fr)); gap: 0.4rem; }
.contradiction li { display: flex; flex-direction: column; gap: 0.2rem; padding: 0.5rem; border-radius: var(--radius); background: var(--card); }
