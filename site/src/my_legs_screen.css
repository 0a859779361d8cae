dl { display: grid; grid-template-columns: repeat(3, 1fr); gap: 0.5rem; margin: 0 }
dt { color: var(--muted-foreground); font-size: 0.85rem }
dd { margin: 0; font-weight: 650; font-variant-numeric: tabular-nums }
.my-leg > .row { flex-wrap: nowrap; align-items: start }
.rest { display: flex; gap: 0.5rem; align-items: center; padding-inline: 1.25rem; color: var(--muted-foreground) }
.my-next-leg { display: grid; grid-template-columns: auto 1fr auto; gap: 0.65rem; align-items: center; padding: 0.75rem; color: inherit; text-decoration: none }
.my-next-leg:hover { border-color: var(--primary) }
