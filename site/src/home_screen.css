.class-cards { display: grid; grid-template-columns: repeat(auto-fill, minmax(min(17rem, 100%), 1fr)); gap: 1rem; margin-bottom: 2rem; padding: 0; list-style: none }
.class-card { display: grid; gap: .25rem; align-content: end; justify-items: start; height: 100%; min-height: 7.5rem; background: color-mix(in srgb, var(--primary) 9%, var(--card)); color: inherit; text-decoration: none; overflow-wrap: anywhere }
.class-card:hover { border-color: var(--primary) }
.class-card h2 { font-size: 1.4rem }
.class-card > * { margin: 0 }
