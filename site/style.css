@import "stet/look";

@palette { color: #1f6b57; gray: warm }

:root {
  --font-heading: Charter, "Iowan Old Style", "Sitka Text", Cambria, Georgia, "Liberation Serif", serif;
  --desk: light-dark(#efebe2, #131211);
  --paper: light-dark(#fffefb, #22201e);
  --lift: 0 1px 2px #2a200a14, 0 8px 28px #2a200a14;
}

/* Each standing has a tone, which is the same in the ring, the checklist and the letter. */
.evidenced { --tone-ink: var(--success); --tone-mark: light-dark(#2f9e6e, #4cc38a); --tone-soft: light-dark(#d5f2e0, #1b4230) }
.claimed { --tone-ink: var(--warning); --tone-mark: light-dark(#e5a526, #e9b44c); --tone-soft: light-dark(#fdeebf, #4a3a14) }
.denied, .overused { --tone-ink: var(--destructive); --tone-mark: light-dark(#dc5a50, #f0857d); --tone-soft: light-dark(#fde3df, #4d2522) }
.left_out, .absent, .named { --tone-ink: var(--muted-foreground); --tone-mark: light-dark(#d6d1c7, #4d4944); --tone-soft: light-dark(#efece6, #33302d) }
.required { --tone-soft: light-dark(#dbe7fb, #22344f); --tone-mark: light-dark(#5b8ad6, #6f9de6) }
.preferred { --tone-soft: light-dark(#eee2fa, #3a2b4d); --tone-mark: transparent }

.skill {
  padding: 0.15rem 0.45rem;
  border: 1px solid transparent;
  border-radius: 0.4rem;
  background: var(--tone-soft);
  color: var(--tone-ink);
  font: 500 0.82rem/1.25 var(--font-sans);
  overflow-wrap: anywhere;
}
.skill.absent, .skill.named { border: 1px dashed var(--input); background: none; color: var(--foreground) }
.skill.denied { text-decoration: line-through }

.hint { margin: 0 0 0.75rem; font-size: 0.82rem; color: var(--muted-foreground) }

.note {
  display: grid;
  justify-items: start;
  gap: 0.55rem;
  padding: 0.8rem 0.9rem;
  border: 1px solid var(--border);
  border-radius: 0.7rem;
  background: var(--paper);
  box-shadow: var(--lift);
  font: 0.82rem/1.45 var(--font-sans);
}
.note h2 { display: flex; align-items: center; gap: 0.4rem; margin: 0; font: 600 0.82rem var(--font-sans) }
.note p { margin: 0; color: var(--muted-foreground) }

.app { display: grid; grid-template: auto minmax(0, 1fr) / clamp(20rem, 31vw, 29rem) minmax(0, 1fr); height: 100dvh }


.sidebar { display: flex; flex-direction: column; border-right: 1px solid var(--border) }
.sidebar [role="tablist"] { flex: none; padding-inline: 1.25rem }
.sidebar [role="tabpanel"] { flex: 1; overflow: auto; margin: 0; padding: 1rem 1.25rem }

.desk { container: desk / inline-size; overflow: auto; padding: 1.75rem 1.25rem; background: var(--desk) }

@media (width < 48rem) {
  .app { grid-template: none / minmax(0, 1fr); height: auto }
  .desk { overflow: visible; padding: 1rem 0.6rem }
}

@media (prefers-reduced-motion: reduce) {
  .app * { transition: none !important }
}
