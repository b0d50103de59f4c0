.group + .group { margin-top: 1.1rem }
h2 { display: flex; justify-content: space-between; align-items: baseline; margin: 0 0 0.25rem; font-size: 1.1rem }
h2 small { font: 0.78rem var(--font-sans); color: var(--muted-foreground) }
ul { margin: 0; padding: 0; list-style: none }

.need {
  display: grid;
  grid-template-columns: auto minmax(0, 1fr) auto;
  gap: 0.55rem;
  padding: 0.45rem 0;
  border-top: 1px solid var(--border);
}
.level-icon { display: grid; place-items: center; height: 1.8rem; color: var(--tone-ink) }
.level { font-size: 0.75rem; color: var(--tone-ink) }
.standing { display: flex; align-items: center; gap: 0.4rem; height: 1.8rem }
.badge { margin-left: 0.6rem; font-size: 0.68rem }

.adders { --gap: 0.25rem; margin: 0.5rem 0 1.1rem }
