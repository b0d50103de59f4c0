h2 { color: var(--primary-text) }
blockquote { margin: 0; padding: 0; border: 0; font: 1rem/1.4 var(--font-heading); color: var(--foreground); overflow-wrap: anywhere }
p.caution { display: flex; align-items: center; gap: 0.4rem; color: var(--warning) }
.skills { display: flex; flex-wrap: wrap; gap: 0.25rem }
.gain b { color: var(--foreground); white-space: nowrap }
footer { display: flex; justify-content: space-between; width: 100% }
footer :global(kbd) { min-width: 0; padding: 0; border: 0; background: none; box-shadow: none; color: inherit; font-size: 0.7rem; opacity: 0.9 }
.pager { padding-inline: 0.4rem 0.1rem; gap: 0.1rem }

@media (pointer: coarse) {
  footer :global(kbd) { display: none }
}
