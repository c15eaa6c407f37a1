/* A long word would otherwise push the buttons out of sight. */
.with-aside { overflow-wrap: anywhere }
.flagged { padding: 1rem 1.25rem .4rem; border: 1px solid var(--destructive); border-radius: var(--radius); background: color-mix(in srgb, var(--destructive) 6%, var(--card)) }
.flagged h2 { display: flex; align-items: center; gap: .5rem; color: var(--destructive) }
.flagged p { margin-block: .25rem; color: var(--muted-foreground) }
.tally { display: grid; gap: .5rem; margin: 0; padding: 0 }
.tally li { flex-wrap: nowrap; margin: 0 }
.tally strong { flex: none }
.tally :global(.tray-picture) { font-size: .75rem }
