fieldset label { display: flex; align-items: center; gap: .75rem; border: 1px solid var(--border); border-radius: var(--radius); cursor: pointer }
fieldset label:has(:checked) { border-color: var(--primary); box-shadow: 0 0 0 1px var(--primary); background: color-mix(in srgb, var(--primary) 7%, transparent) }

.leads { display: flex; flex-flow: row wrap; gap: .5rem }
.leads label { gap: .45rem; padding: .55rem .7rem }

.preview { max-width: none }
