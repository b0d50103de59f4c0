.group + .group { margin-top: 1.1rem }
h2 { display: flex; justify-content: space-between; align-items: baseline; margin: 0 0 0.25rem; font-size: 1.1rem }
h2 small { font: 0.78rem var(--font-sans); color: var(--muted-foreground) }
ul { margin: 0; padding: 0; list-style: none }

.need {
  display: grid;
  grid-template-columns: auto minmax(0, 1fr) auto;
  gap: 0.55rem;
  padding: 0.45rem 0;
  border-top: 1px solid var(--border);
  line-height: 1.8rem;
}
.level-icon { display: grid; place-items: center; height: 1.8rem; color: var(--tone-ink) }
.level { font-size: 0.75rem; color: var(--tone-ink) }
.wording i { font-family: var(--font-heading); font-size: 0.95rem; color: var(--muted-foreground) }
.bracket { margin: 0 0.1rem; font-size: 1.1rem; color: var(--muted-foreground) }

/* With no width of its own, a closing bracket never wraps onto a line by itself. */
.closing { display: inline-block; width: 0; margin: 0; translate: 0.1rem }
.closing + * { margin-left: 0.5rem }
