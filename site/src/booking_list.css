.bookings {
  --row-background: var(--slip);
  max-height: 40dvh;
  margin: 0;
  padding: 0;
  border: 1px solid var(--violet);
  background: var(--slip);
}

.buttons { display: flex; align-items: center; justify-content: end; gap: 6px }
.lapsed { color: var(--faint) }
