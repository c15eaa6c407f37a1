.knock-cell { display: inline-flex; flex-wrap: wrap; align-items: center; gap: .15rem .5rem }
small { display: block; color: var(--muted-foreground) }
small.note { color: var(--lamp-text); font-weight: 600 }
