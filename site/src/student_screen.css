.class-name { display: flex; flex-wrap: wrap; align-items: baseline; gap: 0 .6rem }
.class-name h1 { font-size: 1.15rem }
.own-name { margin-inline-start: auto; overflow-wrap: anywhere }
.own-table { display: flex; align-items: center; gap: .75rem; white-space: nowrap }
.own-table select { flex: 1; min-width: 0 }
.earlier .question { color: inherit; text-decoration-color: var(--border) }
