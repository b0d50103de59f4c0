ul { margin: 0; padding: 0; list-style: none; border-bottom: 1px solid var(--border) }
li { display: grid; grid-template-columns: 5.8rem 1fr auto; align-items: center; gap: 0.6rem; padding: 0.55rem 0; border-top: 1px solid var(--border) }
.skill { text-align: center }
q { font: 1rem/1.3 var(--font-heading) }

/* The heading has the focus only so that the guide opens at its top. */
h2:focus { outline: none }
dl { display: grid; grid-template-columns: auto 1fr; align-items: baseline; gap: 0.2rem 0.6rem; margin: 0 }
dt, dd { margin: 0 }
dd::before { content: "→" / "is read as"; margin-right: 0.6rem; color: var(--muted-foreground) }
