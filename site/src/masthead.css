.masthead {
  display: flex;
  flex-wrap: wrap;
  align-items: center;
  gap: 8px 24px;
  padding-bottom: 12px;
  border-bottom: 4px double var(--ink);
}

h1 {
  margin: 0;
  font: 700 clamp(22px, 2.4vw, 32px) / 1.1 var(--serif);
  letter-spacing: 0.06em;
  text-transform: uppercase;
}

.masthead p { display: grid; margin: 0; line-height: 1.3 }
.date { color: var(--faint) }

.controls { display: flex; flex: 1; align-items: center; justify-content: end; gap: 2px }
label { display: flex; align-items: center; gap: 6px; margin-right: 14px; white-space: nowrap }
input { width: 78px }

@media (width < 560px) {
  label { margin-right: auto }
}
