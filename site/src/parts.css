.steps { display: flex; gap: .4rem; padding: 0; list-style: none; font-size: .85em; color: var(--muted-foreground) }
.steps li { flex: auto; margin: 0; padding-top: .35rem; border-top: 4px solid var(--border); white-space: nowrap }
.steps .reached { border-color: var(--primary) }
.steps [aria-current] { color: var(--primary-text); font-weight: 600 }

.repeat { font-size: .85em }
