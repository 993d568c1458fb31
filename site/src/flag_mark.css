.flagged { display: flex; color: var(--red) }
.flagged :global(svg) { fill: currentColor }
