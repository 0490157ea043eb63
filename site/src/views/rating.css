.stars { display: inline-flex; gap: 0.1em; color: #75634f }
.stars span { display: flex }
.stars :global(svg), .hat :global(svg) { width: 1em; height: 1em }
.earned { color: var(--amber) }
.earned :global(svg) { fill: currentColor }
.hat { display: inline-flex; color: #fffaee }
