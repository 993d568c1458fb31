.answer {
  display: flex;
  flex-wrap: wrap;
  align-items: center;
  align-self: stretch;
  gap: 8px 16px;
  padding: 10px 16px;
  border-left: 1px dashed var(--faint);
}

.answer:has(.offer) { --tone: var(--green); background: var(--green-wash) }
.answer:has(.regrets) { --tone: var(--red); background: var(--red-wash) }

.words { display: grid; flex: 1 1 260px; justify-items: start; gap: 7px; overflow-wrap: anywhere }
p { max-width: 52ch; margin: 0; line-height: 1.35 }
b { white-space: nowrap }
.caution { color: var(--red); font-weight: 600 }
strong { color: var(--tone); font: 700 26px / 1.1 var(--serif) }

@media (width < 1000px) {
  .answer { border-top: 1px dashed var(--faint); border-left: 0 }
}
