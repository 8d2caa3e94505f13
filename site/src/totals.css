.totals { display: grid; gap: .5em; padding: 0; list-style: none }
.totals li { display: flex; flex-wrap: wrap; align-items: center; gap: .4em .85em; margin: 0; padding: .65em .85em; border: 1px solid var(--border); border-radius: var(--radius); background: var(--card) }
.totals .correct { border-color: var(--success); background: color-mix(in srgb, var(--success) 7%, var(--card)) }

.words { flex: 3 1 12em; overflow-wrap: anywhere }
.words small { display: flex; align-items: center; gap: .25em; font-size: .85em }
.bars { flex: 1 1 11em }
.bar { display: grid; grid-template-columns: 3.4em 1fr 1.8em; align-items: center; gap: .5em }
.bar small { font-size: .8em }
.bar b { text-align: end }
.track { height: .7em; border-radius: .35em; background: var(--muted) }
.track > span { display: block; height: 100%; border-radius: inherit; background: var(--option); transition: width .4s }
.faint .track > span { opacity: .4 }
