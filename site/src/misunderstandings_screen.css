i { background: var(--primary); font-style: normal }
i.before { background: color-mix(in srgb, var(--primary) 32%, var(--card)) }

.legend { display: flex; flex-wrap: wrap; gap: .25rem 1.25rem; max-width: none; font-size: .9rem }
.legend i { display: inline-block; width: .8em; height: .8em; margin-inline-end: .4em; border-radius: 3px }

.reports { display: grid; gap: .75rem; padding: 0; list-style: none }
.report { display: flex; flex-wrap: wrap; align-items: center; gap: .75rem 2rem; min-width: 0; margin: 0; padding-block: .6rem }
.report > .stack { flex: 1 1 22rem; --gap: .5rem }
.report h2 { font-size: 1.25rem; overflow-wrap: anywhere }
.report.untested { padding-block: .75rem; background: none; box-shadow: none }

.holders { display: flex; flex-wrap: wrap; gap: .35rem; padding: 0; list-style: none }
.holders li { margin: 0; padding: .1rem .65rem; border-radius: 1rem; background: var(--muted); font-size: .9rem }

.readings { display: flex; flex: 0 1 22rem; flex-wrap: wrap; gap: .25rem }
.reading { display: grid; padding: 1.1rem .5rem .25rem; border-radius: 8px; color: inherit; font-size: .85rem; line-height: 1.3; text-align: center; text-decoration: none }
.reading:hover { background: var(--muted) }
.pair { display: flex; align-items: end; gap: 3px; height: 4.5rem; margin-bottom: .25rem; border-bottom: 1px solid var(--border) }
.pair i { position: relative; width: 1.6rem; border-radius: 4px 4px 0 0 }
.pair b { position: absolute; inset: auto 0 100% }
