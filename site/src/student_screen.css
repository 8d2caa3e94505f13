.class-name { display: flex; flex-wrap: wrap; align-items: baseline; gap: 0 .6rem }
.class-name h1 { font-size: 1.15rem }
.earlier a { color: inherit; text-decoration-color: var(--border) }
