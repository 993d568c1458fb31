.bookings {
  --row-background: var(--slip);
  max-height: 40dvh;
  margin: 0;
  padding: 0;
  border: 1px solid var(--violet);
  background: var(--slip);
}

.bookings :global(tr:has(.flagged)) { --row-background: var(--red-wash) }

.boat { display: flex; align-items: center; gap: 4px }
.flagged { display: flex; color: var(--red) }
.flagged :global(svg) { fill: currentColor }
.buttons { display: flex; align-items: center; justify-content: end; gap: 6px }
.lapsed { color: var(--faint) }
