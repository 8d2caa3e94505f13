.columns { align-items: center; --gap: 2.5rem }

figure { margin: 0 }
figcaption { display: flex; justify-content: space-between; color: var(--muted-foreground); font-size: .85em }
figure > small { display: block; font-size: .85em; text-align: center }
svg { display: block; width: 100%; height: auto }
path { fill: var(--option); opacity: .55 }
path.stayed { opacity: .22 }
path:hover { opacity: .85 }
rect { fill: var(--option) }
text { fill: var(--foreground); font-size: 16px; dominant-baseline: central }
.name { font-weight: 700 }
.tick { fill: var(--success); font-weight: 700 }

.moved { font-size: 1.1rem; font-weight: 700 }
.moved.stayed { font-weight: 400 }
.moved.nobody { color: var(--muted-foreground); font-weight: 400 }

@media (max-width: 30rem) {
  dd { font-size: 1.5rem }
}
