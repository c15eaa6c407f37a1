.next-trip { display: flex; flex-wrap: wrap; align-items: center; gap: 1rem 2rem; border: 0; background: linear-gradient(110deg, var(--night), #2c3370); color: #fff }
.in-hand { background: linear-gradient(110deg, var(--night), #6d3f63) }
h2 { flex-basis: 100%; color: var(--lamp) }
dl { display: flex; gap: 1.75rem; margin: 0 }
dt, small { display: block; color: #c9cce6; font-size: .85rem; font-weight: 400 }
dd { margin: 0; color: #fff; font-size: 2.5rem; font-weight: 650; line-height: 1.1; overflow-wrap: anywhere }
dl > :last-child { flex: none }
.next-order { flex: 10 1 10rem; overflow-wrap: anywhere }
.next-order strong { font-size: 1.15rem }
.note { color: var(--lamp); font-weight: 600 }
.next-buttons { display: grid; flex: 1 1 auto; gap: .4rem }
.primary { min-height: 3.2rem; padding-inline: 1.25rem; border-color: transparent; background: var(--lamp); color: var(--night); font-size: 1rem }
