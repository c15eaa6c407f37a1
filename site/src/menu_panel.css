.pictures { display: flex; flex-flow: row wrap; gap: .4rem }
.pictures label { display: flex; gap: 0; border-radius: 50%; cursor: pointer }
.pictures label:has(:checked) { box-shadow: 0 0 0 2px var(--primary) }
.pictures label:has(:focus-visible) { outline: 2px solid var(--ring); outline-offset: 3px }
