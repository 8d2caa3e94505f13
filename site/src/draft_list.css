.draft { display: flex; flex: 1; flex-wrap: wrap; align-items: center; justify-content: end; gap: .25rem; padding-block: .25rem }
.draft > div { flex: 1 1 15rem; margin-inline-end: .75rem }
.draft .prompt { font-size: 1.1rem }
