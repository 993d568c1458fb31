.berths { display: flex; flex: 1; min-height: 0; flex-direction: column; gap: 10px }
.tools { display: flex; flex-wrap: wrap; align-items: center; gap: 8px 12px }
.hint { margin: 0 }
.hidden-berths { color: var(--amber); font-weight: 600 }
.subtotal { color: var(--faint); font-weight: 400 }

footer {
  display: flex;
  flex-wrap: wrap;
  justify-content: space-between;
  gap: 4px 16px;
  margin-top: auto;
  color: var(--faint);
  font-size: 13px;
}

/* The grid's own messages take up room only while there is one. */
.berths :global(.grid-news) { margin: 0; font-weight: 600 }
.berths :global(.grid-news:empty) { position: absolute }
.false-news :global(.grid-news) { display: none }

.sheet {
  --row-background: var(--slip);
  max-height: calc(100dvh - 64px);
  margin: 0;
  padding: 0;
  border: 1px solid var(--ink);
  background: var(--slip);
}

.settling { pointer-events: none }

.sheet :global(:is(td, th)) { padding-inline: 7px; border-color: var(--rule) }
.sheet :global(thead th) { border-bottom-color: var(--ink); color: var(--ink); font-weight: 700 }
.sheet :global(tbody :is(td, th)) { height: 36px; padding-block: 0 }
.sheet :global(td input) { padding-inline: 0 }
.sheet :global(tr:has(.suitable)) { --row-background: var(--green-wash) }
.sheet :global(tr:has(.flagged)) { --row-background: var(--red-wash) }

/* The page mustn't scroll as the table takes the focus, or a double click ends on another row. */
.sheet :global(table) { scroll-margin-block: 100dvh }
