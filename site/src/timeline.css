.timeline { display: flex; padding: 1rem 1.25rem .6rem; overflow-x: auto }
.track { position: relative; flex: 1; height: 5.4rem; font-size: .75rem }
@media (width < 62rem) { .track { min-width: var(--least-width) } }
.track::before { content: ""; position: absolute; inset: 2.5rem 0 auto; height: 2px; background: var(--primary-text) }

.trip { position: absolute; display: flex; flex-wrap: wrap; justify-content: center; box-sizing: border-box; height: calc(1.9rem + 2px); overflow: clip; border: 1px solid var(--card); border-radius: 6px; background: var(--primary); color: var(--primary-foreground); font-weight: 600; line-height: 1.9rem; white-space: nowrap }
.trip-started, .trip-rushed { background: var(--lamp); color: var(--night) }
.trip-late { background: var(--warning); color: var(--card) }

/* This holds the trip's one line, so a label that's too wide for it wraps out of sight, whole. */
.trip::before { content: ""; height: 100% }

.call { position: absolute; top: calc(2.5rem - 4px); box-sizing: border-box; width: 10px; height: 10px; margin-left: -5px; border: 2px solid var(--primary-text); border-radius: 50%; background: var(--card) }
.call > span { position: absolute; top: .7rem; left: 3px; translate: -50%; white-space: nowrap }

/* Labels alternate between two rows, so that those of neighboring stops don't overlap. */
.call:nth-of-type(even) > span { top: 1.7rem }
.call:first-of-type:not(:last-of-type) > span { translate: -1.1rem }
.call:last-of-type > span { translate: calc(-100% + .5rem) }
