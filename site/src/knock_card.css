.knock { padding: 0; overflow: hidden }

/* The sky lightens as breakfast gets nearer. */
.sky {
  --sky: var(--before-dawn);
  padding: 1.75rem 1.5rem max(7rem, 19%);
  background: url(/dawn.svg) bottom / max(100%, 34rem) no-repeat, var(--sky);
  color: #fff;
  text-align: center;
}

.knock-started .sky, .knock-served .sky { --sky: linear-gradient(#33397c, #8a4f78 58%, #f0a468 85%) }
.knock-rushed .sky, .knock-late .sky { --sky: linear-gradient(#3d2140, #80422f 58%, #e59a58) }
.knock-out_of_time .sky { padding-bottom: 1.75rem; background: #8c2331 }
.knock-called_off .sky { padding-bottom: 1.75rem; background: #4a4a58 }

.knock > *, .sky > * { margin: 0 auto }
h2 { color: inherit; font-size: 1.35rem }
.knock-time { color: var(--lamp); font-size: 4.5rem; font-weight: 650; line-height: 1.15; letter-spacing: -.02em }
.countdown { color: var(--lamp) }
.sky .why { max-width: 30rem; margin-top: .75rem; text-wrap: balance }
.knock-order { padding: 1rem 1.25rem }
.knock-order > div { flex: 1 1 12rem; overflow-wrap: anywhere }
.knock-more { padding: 0 1.25rem 1rem }
small { display: block; color: var(--muted-foreground) }
