.slip {
  display: grid;
  grid-template-columns: minmax(590px, 1fr) minmax(0, 1fr);
  gap: 0;
  max-width: none;
  border: 1px solid var(--ink);
  background: var(--slip);
}

.asking { display: grid; align-content: start; gap: 8px; padding: 12px 16px }
header { display: flex; align-items: center; justify-content: space-between; height: 20px }

@media (width < 1000px) {
  .slip { grid-template-columns: minmax(0, 1fr) }
}
