.knock-cell { display: inline-flex; align-items: center; gap: .5rem }
small { display: block; color: var(--muted-foreground) }
small.note { color: var(--lamp-text); font-weight: 600 }
