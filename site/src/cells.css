.cell { display: block; align-content: center; min-height: 1lh; overflow: hidden; text-overflow: ellipsis }
i { color: var(--faint) }

.tonight { color: var(--faint) }
.is-free { color: var(--green); font-weight: 600 }
.is-booked { color: var(--violet); font-weight: 600 }
.is-due_out { color: var(--amber); font-weight: 600 }
.is-must_move { color: var(--red); font-weight: 600 }

.verdict { display: flex; align-items: center; justify-content: space-between; gap: 8px }
.suitable { overflow: hidden; text-overflow: ellipsis; color: var(--green); font-weight: 600 }
.reasons { display: block; color: var(--red); font-size: 12.5px; line-height: 1.15; white-space: normal }
.reasons span { display: inline-block }

.guest { display: flex; align-items: center; gap: 4px }
.guest cite { flex: 1; overflow: hidden; text-overflow: ellipsis }
