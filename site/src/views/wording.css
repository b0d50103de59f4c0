.wording { display: inline; line-height: 1.8rem }
.wording i { font-family: var(--font-heading); font-size: 0.95rem; color: var(--muted-foreground) }
.bracket { margin: 0 0.1rem; font-size: 1.1rem; color: var(--muted-foreground) }

/* With no width of its own, a closing bracket never wraps onto a line by itself. */
.closing { display: inline-block; width: 0; margin: 0; translate: 0.1rem }
.closing + * { margin-left: 0.5rem }
