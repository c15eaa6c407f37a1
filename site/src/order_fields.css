legend { margin-bottom: .6rem; font-family: var(--font-heading); font-size: 1.2rem; font-weight: 600 }

fieldset label { display: flex; align-items: center; gap: .75rem; border: 1px solid var(--border); border-radius: var(--radius); cursor: pointer }
fieldset label:has(:checked) { border-color: var(--primary); box-shadow: 0 0 0 1px var(--primary); background: color-mix(in srgb, var(--primary) 7%, transparent) }
fieldset label:has(:disabled) { opacity: .55; cursor: not-allowed }

.menu-choices { display: grid; grid-template-columns: repeat(auto-fill, minmax(min(100%, 16rem), 1fr)); gap: .6rem }
.menu-choices label { padding: .75rem }
.menu-choices small { display: block; color: var(--muted-foreground); font-weight: 400 }

.leads { display: flex; flex-flow: row wrap; gap: .5rem }
.leads label { gap: .45rem; padding: .55rem .7rem }

.preview { max-width: none }
