header { display: flex; align-items: start; gap: 0.75rem }
header button { flex: none }
ul { display: grid; grid-template-columns: minmax(0, 1fr); gap: 0.5rem; margin: 0; padding: 0; list-style: none }
