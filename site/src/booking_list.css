.bookings {
  --row-background: var(--slip);
  max-height: 40dvh;
  margin: 0;
  padding: 0;
  border: 1px solid var(--violet);
  background: var(--slip);
}

.bookings :global(:is(td, th)) { border-color: var(--rule) }
.bookings :global(thead th) { color: var(--violet); font-weight: 700 }
.bookings :global(tr:has(.flagged)) { --row-background: var(--red-wash) }

.boat { display: flex; align-items: center; gap: 4px }
.boat cite { overflow: hidden; text-overflow: ellipsis }
.buttons { display: flex; align-items: center; justify-content: end; gap: 4px }
.buttons button { padding-inline: 7px }
.lapsed { color: var(--faint) }

/* On a phone each row is a card, and the list needs a heading in place of its columns'. */
@media (width < 48rem) {
  section { display: grid; gap: 6px }
  .bookings :global(tbody tr) { padding-inline: 10px }
}

@media (width >= 48rem) {
  section > h2 { display: none }
  .bookings :global(:is(td, th)) { height: 34px; padding: 0 7px }
}

/* However many bookings there are, they sit beside the notices and leave room for the table. */
@media screen and (width >= 1000px) and (height >= 600px) {
  .bookings { min-width: 630px; max-height: 22dvh }
}
