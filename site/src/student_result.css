.verdict { display: grid; gap: .35rem; padding: 1rem 1.15rem; border-radius: var(--radius); background: color-mix(in srgb, var(--primary) 10%, var(--card)) }
.verdict.right { background: color-mix(in srgb, var(--success) 13%, var(--card)) }
.verdict h3 { font-size: 1.3rem }
.explanation { margin-top: .35rem; padding-top: .6rem; border-top: 1px solid color-mix(in srgb, currentColor 15%, transparent) }
