small.hint { margin: 0; outline: none }
.menu-choices { display: grid; gap: .5rem }
.menu-choice { display: flex; align-items: center; gap: .75rem; padding: .6rem .75rem; border: 1px solid var(--border); border-radius: var(--radius) }
.chosen { border-color: var(--primary); box-shadow: 0 0 0 1px var(--primary); background: color-mix(in srgb, var(--primary) 7%, transparent) }
.sold-out { opacity: .55 }
.about { flex: 1; overflow-wrap: anywhere }
.about small { display: block; color: var(--muted-foreground) }
.stepper { display: inline-flex; flex: none; align-items: center }
output { width: 1.75rem; font-weight: 600; text-align: center }
