.sections { display: flex; gap: clamp(.75rem, 3vw, 1.75rem); border-bottom: 1px solid var(--border); margin-bottom: .75rem; overflow-x: auto }
.sections a { padding-block: .5rem; border-bottom: 3px solid transparent; color: var(--muted-foreground); font-weight: 500; text-decoration: none }
.sections a:hover { color: var(--foreground) }
.sections a[aria-current] { border-color: var(--primary); color: var(--foreground) }

@media (max-width: 30rem) {
  .sections { gap: .6rem; font-size: .8rem }
}
