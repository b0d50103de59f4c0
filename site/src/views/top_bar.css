.bar { grid-column: 1 / -1; display: flex; align-items: center; gap: 0.5rem; padding: 0.6rem 1.25rem; border-bottom: 1px solid var(--border) }
h1 { display: flex; align-items: center; gap: 0.5rem; margin: 0 0.75rem 0 0; font-size: 1.25rem; white-space: nowrap }
h1 :global(svg) { color: var(--primary-text) }
.letters { min-width: 0; flex: 0 1 auto }
.title { overflow: hidden; text-overflow: ellipsis; white-space: nowrap }
.actions { display: flex; flex: none; align-items: center; gap: 0.3rem; margin-left: auto }
.count { margin-right: 0.5rem; font-size: 0.8rem }

@media (width < 48rem) {
  .bar { flex-wrap: wrap; gap: 0.3rem; padding-inline: 0.75rem }
  h1 { width: 100% }
  .letters { flex: 1 1 0; justify-content: start; padding-inline: 0 }
}
