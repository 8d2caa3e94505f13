.open-question { display: grid; gap: .4rem; margin-bottom: 1rem; border-color: var(--primary); background: color-mix(in srgb, var(--primary) 9%, var(--card)); color: inherit; text-decoration: none }
.open-question .prompt { font-size: 1.3rem }

.closed > .question { flex: 1 1 16rem; color: inherit; font-size: 1.1rem; text-decoration: none }
.closed > .question:hover { color: var(--primary-text); text-decoration: underline }
.closed b { color: var(--foreground); font-size: 1.1rem }
