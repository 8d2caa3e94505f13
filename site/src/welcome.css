.welcome {
  display: grid;
  grid-template-columns: repeat(auto-fit, minmax(min(20rem, 100%), 1fr));
  gap: 2rem 3rem;
  place-content: center;
  align-items: center;
  max-width: 62rem;
  min-height: 100dvh;
  margin-inline: auto;
  padding: 2rem 1.25rem;
}

h1 { font-size: clamp(2.25rem, 6vw, 4rem); line-height: 1.05 }
em { color: var(--primary-text) }
ol { display: grid; gap: .6rem; padding-inline-start: 1.4rem; font-size: 1.1rem; color: var(--muted-foreground) }
strong, li::marker { color: var(--foreground); font-weight: 600 }
