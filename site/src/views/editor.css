.editor { max-width: 44rem; margin-inline: auto }

.paper {
  --field-padding: clamp(1.25rem, 4.5cqw, 3.5rem);
  --field-height: calc(100dvh - 10rem);
  position: relative;
  border-radius: 4px;
  background: var(--paper);
  box-shadow: var(--lift);
  font: 1.125rem/1.875rem var(--font-heading);
}
.paper:focus-within { box-shadow: 0 0 0 1px color-mix(in srgb, var(--ring) 45%, transparent), var(--lift) }
