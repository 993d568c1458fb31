.board {
  display: grid;
  gap: 4px;
  margin: 0;
  padding: 0;
  list-style: none;
}

.board:not(:has(li)) { display: none }

li {
  display: flex;
  flex-wrap: wrap;
  align-items: center;
  gap: 6px 10px;
  padding: 5px 12px;
  border: 1px solid var(--tone);
}

li > :global(svg) { color: var(--tone) }
p { max-width: calc(100% - 30px); margin: 0; overflow-wrap: anywhere }
b { color: var(--tone) }

.must-move { --tone: var(--red); background: var(--red-wash) }
.due-out { --tone: var(--amber); background: var(--amber-wash) }
.due-in { --tone: var(--violet); background: var(--violet-wash) }
.choices { display: flex; flex-wrap: wrap; align-items: center; gap: 6px }

/* However many notices there are, they leave room for the table. */
@media screen and (width >= 1000px) and (height >= 600px) {
  .board { max-height: 22dvh; overflow-y: auto }
}
