article { --gap: 1.25rem }
h2 { font-size: 1.5rem; line-height: 1.3; text-wrap: pretty }

.options { display: grid; gap: .6rem }
.option { display: flex; align-items: center; gap: .85rem; width: 100%; min-height: 3.75rem; padding: .65rem .85rem; border: 2px solid var(--border); border-radius: var(--radius); background: var(--card); font-size: 1.05rem; text-align: start; white-space: normal }
.option:hover { border-color: var(--option) }
.option[aria-pressed=true] { border-color: var(--option); background: color-mix(in srgb, var(--option) 12%, var(--card)) }
.option > span { flex: 1; overflow-wrap: anywhere }
.option small { display: block; color: var(--muted-foreground) }
.option > :global(svg) { width: 1.4rem; height: 1.4rem; color: var(--option) }

.group-card { display: flex; align-items: center; gap: 1rem; padding: 1rem; border-radius: var(--radius); background: color-mix(in srgb, var(--primary) 11%, var(--card)) }
.group-card h3 { font-size: 1.15rem; overflow-wrap: anywhere }
.group-card h3 + p { margin-top: .2rem; font-size: .9rem }
.group-number { flex: none; width: 4.25rem; padding-block: .5rem; border-radius: var(--radius); background: var(--primary); color: var(--primary-foreground); font-size: 2rem; font-weight: 700; line-height: 1.1; text-align: center }
.group-number small { display: block; color: inherit; font-size: .75rem; font-weight: 500 }
.group-table { color: var(--primary-text); font-weight: 600; overflow-wrap: anywhere }
.group-table + h3 { margin-top: .2rem }
.group-table.go { font-size: 1.35rem; font-weight: 700; line-height: 1.25 }
