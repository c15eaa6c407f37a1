@import "stet/look";

/* Midnight blue and lamplight, on table linen. A view's own styles are beside its file in src/. */
@palette { color: #34407f; gray: warm }

:root {
  --font-heading: "Iowan Old Style", "Palatino Linotype", Palatino, Georgia, serif;
  --font-size: 15px;
  --radius: 10px;
  --background: light-dark(#fcfaf5, #11131f);
  --card: light-dark(#fff, #1a1d2e);
  --night: #171c3f;
  --lamp: #ffcf7a;
  --lamp-wash: light-dark(#fdf0d5, #3a3020);
  --lamp-text: light-dark(#7a4a00, #ffcf7a);
  --before-dawn: linear-gradient(#12163a, #262c63 55%, #6d4c7d 80%, #e08f6a);
}

h1 { font-size: clamp(1.6rem, 5vw, 2rem) }
code { white-space: nowrap }
.shell > header { background: var(--night); --muted-foreground: #c0c4e0; --accent: #2f366b; --secondary: #2f366b }
.brand { font-family: var(--font-heading); font-size: 1.1rem }
.brand svg { color: var(--lamp) }
dialog.roomy { width: 44rem }

/* Signing in */
.sign-in { width: 100%; max-width: 24rem; margin-inline: auto }
.sign-in button { width: 100%; min-height: 2.6rem }
.signed-out { visibility: hidden }
.sign-in-again { width: 26rem; border: 0; background: none; box-shadow: none }
.sign-in-again[open] { display: grid; gap: 1rem }
.sign-in-again > .row { order: -1 }
.sign-in-again::backdrop { background: var(--background) }
fieldset[name=code] { display: contents }

/* Layout */
.with-aside { display: grid; grid-template-columns: minmax(0, 1fr) 20rem; gap: 1.5rem; align-items: start }
@media (width < 62rem) { .with-aside { grid-template-columns: minmax(0, 1fr) } }
.field-pair { display: grid; grid-template-columns: repeat(auto-fit, minmax(max(11rem, 40%), 1fr)); gap: 1rem }
@media print { .screen-only, .shell > header { display: none !important } }
.row-buttons { display: inline-flex; gap: .25rem }
.list > li:has(> .row-buttons) { flex-wrap: wrap; align-items: center }
.list > li:has(> .row-buttons) > div { flex: 1 1 12rem }
.list .row-buttons { margin-inline-start: auto }
.field-pair input { width: 100% }
.hint { display: block; margin-top: .35rem; color: var(--muted-foreground) }

/* Times */
.time { font-variant-numeric: tabular-nums }
header:has(> .train-time) { display: grid; grid-template-columns: minmax(0, 1fr) auto; align-items: start }
.train-time { display: grid; font-size: 1.6rem; font-weight: 600; line-height: 1.15; text-align: end }
.stops .time { min-width: 3.5rem }
.train-time small { font-size: .75rem; font-weight: 400; color: var(--muted-foreground) }

/* Lists of trains */
.train-cards { display: grid; grid-template-columns: repeat(auto-fill, minmax(17rem, 1fr)); gap: 1rem }
.train-card { display: grid; gap: .5rem; align-content: start; color: inherit; text-decoration: none }
.train-card > * { margin: 0 }
.train-card:hover { border-color: var(--primary) }

/* Choosing trays and a time */
.order-form legend { margin-bottom: .6rem; font-family: var(--font-heading); font-size: 1.2rem; font-weight: 600 }
.tray-picture { display: inline-grid; flex: none; place-items: center; width: 2.6em; height: 2.6em; border-radius: 50%; background: var(--lamp-wash); color: var(--lamp-text) }
.tray-picture svg { width: 1.4em; height: 1.4em }
