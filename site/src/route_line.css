.route { display: grid; gap: 0; margin: 0; padding: 0; list-style: none }
li { position: relative; display: flex; align-items: baseline; gap: .6rem; margin: 0; padding: .45rem 0 .45rem 1.6rem; --rail: var(--primary-text) }
li.passed { color: var(--muted-foreground); --rail: var(--input) }

/* The rail runs from each stop's dot down to the next one's. */
li:not(:last-child)::before { content: ""; position: absolute; top: 1.1rem; left: 5px; width: 2px; height: 100%; background: var(--rail) }
li::after { content: ""; position: absolute; top: .78rem; left: 0; box-sizing: border-box; width: 12px; height: 12px; border: 2px solid var(--rail); border-radius: 50%; background: var(--card) }
li.passed::after { background: var(--rail) }
li.marked::after { background: var(--lamp); box-shadow: 0 0 0 4px var(--lamp-wash) }

.station { flex: 1; overflow-wrap: anywhere }
.marked .station { font-weight: 600 }
.station small { color: var(--lamp-text) }
small { display: block }
s { font-size: .85em }
