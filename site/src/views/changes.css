ul { margin: 0; padding: 0; list-style: none }
.change {
  display: grid;
  grid-template-columns: minmax(0, 1fr) auto;
  align-items: center;
  gap: 0.55rem;
  padding: 0.45rem 0;
  border-top: 1px solid var(--border);
  font-size: 0.82rem;
  overflow-wrap: anywhere;
}
p { margin: 0 }
small { display: block; font-size: 0.75rem; color: var(--muted-foreground) }
.gone { color: var(--warning) }
