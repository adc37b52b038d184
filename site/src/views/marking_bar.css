.targets { --person: var(--foreground); }

.prompt { display: flex; align-items: center; gap: 0.6rem; height: 2.25rem; margin: 0; font-size: 0.875rem; line-height: 1.2; }
.prompt q { overflow: hidden; text-overflow: ellipsis; white-space: nowrap; font-weight: 700; line-height: 2; }
.prompt :global(button) { margin-inline-start: auto; flex: none; }

.middle { justify-content: space-between; }
.middle, .targets, .kinds { display: flex; flex-wrap: wrap; gap: 0.3rem; }
.kinds button { flex: auto; }

.target { border-color: var(--person); border-radius: 1rem; color: var(--person); }
.target[aria-pressed="true"] { background: var(--person); color: var(--card); }

@media (max-width: 30rem) {
  .kinds button { flex-basis: 30%; }
}
