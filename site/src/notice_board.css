/* Where the notices scroll with the page, their heading stays at the top of the window. */
header {
  position: sticky;
  top: 0;
  z-index: 1;
  display: flex;
  align-items: center;
  justify-content: space-between;
  gap: 10px;
  min-height: 32px;
  padding-block: 2px 4px;
  background: var(--paper);
}

.notices h2 { font-size: 14px; letter-spacing: 0; text-transform: none }

.board {
  display: grid;
  gap: 4px;
  margin: 0;
  padding: 0;
  list-style: none;
}

li {
  display: flex;
  flex-wrap: wrap;
  align-items: center;
  gap: 6px 10px;
  padding: 5px 12px;
  border: 1px solid var(--tone);
}

li > :global(svg) { color: var(--tone) }
p { max-width: calc(100% - 30px); margin: 0; overflow-wrap: anywhere }
b { color: var(--tone) }
li button { scroll-margin-top: 36px }

.must-move { --tone: var(--red); background: var(--red-wash) }
.due-out { --tone: var(--amber); background: var(--amber-wash) }
.due-in { --tone: var(--violet); background: var(--violet-wash) }
.choices { display: flex; flex-wrap: wrap; align-items: center; gap: 6px }

/* However many notices there are, they leave room for the table. */
@media screen and (width >= 1000px) and (height >= 600px) {
  .notices { display: flex; flex-direction: column; max-height: 22dvh }
  .board { overflow-y: auto }
}
