.open-question { display: grid; gap: .4rem; border-color: var(--primary); background: color-mix(in srgb, var(--primary) 9%, var(--card)); color: inherit; text-decoration: none }
.open-question .prompt { font-size: 1.3rem }

.draft { display: flex; flex: 1; flex-wrap: wrap; align-items: center; justify-content: end; gap: .25rem }
.draft > div { flex: 1 1 16rem; margin-inline-end: .75rem }
.draft .prompt, .closed .prompt { font-size: 1.1rem }

.closed > a { flex: 1 1 16rem; color: inherit; text-decoration: none }
.closed > a:hover { color: var(--primary-text); text-decoration: underline }
.closed b { color: var(--foreground); font-size: 1.1rem }
