.leg { display: flex; flex: 1; gap: 0.25rem; align-items: center; min-width: 0 }
.leg > .two-lines { flex: 1; margin-inline-start: 0.5rem; overflow-wrap: anywhere }
.bib { min-width: 2.25rem; padding: 0.3rem; border-radius: 6px; background: var(--secondary); font-weight: 700; text-align: center }
.finished { margin: 0; padding: 0 }
.finished > li { display: flex; gap: 0.75rem; align-items: center; margin: 0; padding: 0.5rem; color: var(--muted-foreground) }
