.cell { display: block; min-height: 1lh; overflow: hidden; text-overflow: ellipsis }
i { color: var(--faint) }

.tonight { color: var(--faint) }
.is-free { color: var(--green); font-weight: 600 }
.is-due_out { color: var(--amber); font-weight: 600 }
.is-must_move { color: var(--red); font-weight: 600 }
