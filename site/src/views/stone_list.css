.stones { display: flex; flex-direction: column; gap: 0.75rem; padding: 1rem 0.75rem; min-height: 0; }

ul { margin: 0; padding: 0; list-style: none; overflow-y: auto; }

li button { display: block; width: 100%; padding: 0.5rem 0.6rem; border-radius: var(--radius); text-align: start; outline-offset: -2px; }
li button[aria-current="true"] { background: var(--accent); box-shadow: inset 3px 0 var(--primary); }
li button > * { display: block; overflow: hidden; text-overflow: ellipsis; white-space: nowrap; }
li strong { font-size: 0.875rem; font-weight: 600; }

@media (max-width: 68rem) {
  .stones { border-bottom: 1px solid var(--border); }
  ul { max-height: 8.5rem; }
}
