/* A table asks for the width of its groups in one row, and shares a row with any others that fit. */
.pools { display: flex; flex-wrap: wrap; gap: 1.75rem }
.pool { flex: var(--groups) 1 calc(var(--groups) * 16.25rem - .75rem); min-width: 0 }
.pool > .groups { margin: 0 }

.groups { display: grid; grid-template-columns: repeat(auto-fill, minmax(min(15.5rem, 100%), 1fr)); gap: .75rem; padding: 0; list-style: none }
.groups > li { display: grid; gap: .4rem; align-content: start; margin: 0; padding: .85rem 1rem }
.groups h3 { display: flex; justify-content: space-between; align-items: center; font-size: 1rem }
.member { display: flex; align-items: center; gap: .35rem; font-size: .8rem }
.member > :first-child { flex: 1; font-size: .95rem; overflow-wrap: anywhere }
.unanswered { background: var(--muted); color: var(--muted-foreground) }
.groups .link { justify-self: start }
.pools:not(:empty) + .groups { margin-top: 1.75rem }
.table-name { margin-bottom: .4rem; color: var(--primary-text); overflow-wrap: anywhere }
