.details { display: grid; grid-template-columns: minmax(0, 1fr); gap: 0.75rem; font-size: 0.82rem; line-height: 1.4; overflow-wrap: anywhere }
h3 { display: flex; justify-content: space-between; align-items: baseline; gap: 0.5rem; margin: 0 0 -0.5rem; font-size: 1rem }
h3 small { flex: none; font-size: 0.78rem; color: var(--tone-ink) }
p, figure { margin: 0 }
figcaption, label { display: flex; justify-content: space-between; margin: 0 0 0.2rem; font-size: 0.75rem; font-weight: 500; color: var(--muted-foreground) }
q { font: 0.98rem/1.35 var(--font-heading) }
