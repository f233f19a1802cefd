.stars { display: inline-flex; gap: 0.15em; color: #69719f }
.stars :global(svg) { display: block; width: 1em; height: 1em }
.earned { color: var(--gold) }
.earned :global(svg) { fill: currentColor }
