h2 { color: var(--tone-ink) }
ul { display: grid; gap: 0.2rem; margin: 0; padding: 0; list-style: none }
li { display: flex; align-items: center; gap: 0.4rem; color: var(--muted-foreground) }
li.found { color: var(--foreground) }
li.found :global(svg) { color: var(--success) }
