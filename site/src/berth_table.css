.berths { display: flex; flex-direction: column; gap: 10px }
.tools { display: flex; flex-wrap: wrap; align-items: center; gap: 8px 12px }
.subtotal { color: var(--faint); font-weight: 400 }

.sheet {
  --row-background: var(--slip);
  max-height: calc(100dvh - 32px);
  margin: 0;
  padding: 0;
  border: 1px solid var(--ink);
  background: var(--slip);
}

.sheet :global(:is(td, th)) { padding-inline: 10px; border-color: var(--rule) }
.sheet :global(thead th) { border-bottom-color: var(--ink); color: var(--ink); font-weight: 700 }
.sheet :global(tbody :is(td, th)) { height: 36px; padding-block: 0 }
.sheet :global(tr:has(.suitable)) { --row-background: var(--green-wash) }
