.editor { --margin: 17rem; box-sizing: content-box; max-width: 44rem; margin-inline: auto; padding-right: var(--margin) }

.paper {
  --field-padding: clamp(1.25rem, 4.5cqw, 3.5rem);
  --field-height: calc(100dvh - 10rem);
  position: relative;
  border-radius: 4px;
  background: var(--paper);
  box-shadow: var(--lift);
  font: 1.125rem/1.875rem var(--font-heading);
}
.paper:focus-within { box-shadow: 0 0 0 1px color-mix(in srgb, var(--ring) 45%, transparent), var(--lift) }

.follower { position: absolute; inset: 0 0 auto; pointer-events: none }
.spacer {
  padding: var(--field-padding) var(--field-padding) 0;
  visibility: hidden;
  white-space: pre-wrap;
  overflow-wrap: break-word;
}

.notes {
  position: absolute;
  z-index: 1;
  top: calc(100% - 2.3rem);
  left: calc(100% + 0.9rem);
  display: grid;
  gap: 0.6rem;
  width: calc(var(--margin) - 0.9rem);
  padding-bottom: 1rem;
}
.notes > :global(*) { pointer-events: auto }

/* This line points from the notes to the cursor's line. */
.notes::before {
  content: "";
  position: absolute;
  top: 1.35rem;
  right: 100%;
  width: 2.2rem;
  height: 2px;
  background: linear-gradient(to left, var(--ring), transparent);
}
.fold { display: none }

@container desk (width < 42rem) {
  .editor { padding: 0 0 22rem }
  .paper { --field-height: 20rem }
  .notes { top: calc(100% + 0.2rem); left: auto; right: 0.5rem; width: min(21rem, 100% - 1rem); gap: 0.3rem }
  .notes::before { content: none }
  .fold { display: inline-flex; justify-self: end; border-radius: 1rem; font-family: var(--font-sans) }
  .folded :global(.note) { display: none }
}
