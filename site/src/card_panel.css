.compartment-card { display: grid; gap: .75rem; justify-items: center; overflow: hidden; padding-bottom: 1.75rem; border: 1px solid var(--border); border-radius: calc(var(--radius) * 1.6); background: #fff; color: var(--night); text-align: center; print-color-adjust: exact }
.dawn { width: 100%; aspect-ratio: 4; margin-bottom: .75rem; background: url(/dawn.svg) bottom / 100% no-repeat, var(--before-dawn) }
.compartment-card :is(h2, p) { margin: 0 1rem }
.compartment-card h2 { font-family: var(--font-heading); font-size: 2rem; line-height: 1.1 }
.boarding-code { padding: .4rem 1.25rem; border-radius: var(--radius); background: #fdf0d5; font: 600 clamp(1.8rem, 5vw, 2.75rem) ui-monospace, monospace; letter-spacing: .08em }
