.score { display: flex; align-items: center; gap: 1.5rem; padding: 1rem 1.25rem 0.5rem }

.dial { display: grid; place-items: center; width: 6.75rem; flex: none }
.dial > * { grid-area: 1 / 1 }
.dial svg { width: 100%; height: auto; rotate: -90deg }
.dial circle {
  fill: none;
  stroke: var(--tone-mark);
  stroke-width: 4;
  transition: stroke 0.4s, stroke-dasharray 0.4s, stroke-dashoffset 0.4s;
}
.dial p { margin: 0; text-align: center; font-size: 0.7rem; color: var(--muted-foreground) }
.dial strong { display: block; font: 600 2.1rem/1 var(--font-heading); color: var(--foreground) }

.tally { display: grid; gap: 0.3rem; margin: 0; padding: 0; list-style: none }
.tally li { display: flex; align-items: center; gap: 0.45rem }
.tally li::before { content: ""; width: 0.65rem; height: 0.65rem; border-radius: 3px; background: var(--tone-mark) }
.tally b { min-width: 1.2ch; text-align: end; font-variant-numeric: tabular-nums }
