.strip { display: flex; gap: 1px }

.night {
  flex: 1 1 0;
  min-width: 0;
  height: 20px;
  font-size: 9px;
  line-height: 20px;
  text-align: center;
  print-color-adjust: exact;
}

.for-free { background: var(--slip); box-shadow: inset 0 0 0 1px var(--rule); color: var(--faint) }
.for-guest { background: light-dark(#3f6b99, #8db4de); color: var(--slip) }
.for-due_out { background: var(--amber); color: var(--slip) }
.for-clash { background: var(--red); color: var(--slip) }

/* A booking's bar also shows on a night that clashes, or that a guest is still to give up. */
.for-booked { background: var(--violet-wash); color: var(--violet) }
.for-booked, .held { box-shadow: inset 0 -4px var(--violet) }

.offered { background: var(--green); box-shadow: none; color: var(--slip) }

.for-holder {
  background: repeating-linear-gradient(135deg, var(--rule) 0 2px, transparent 2px 4px);
  color: transparent;
}

.legend { display: flex; flex-wrap: wrap; gap: 4px 12px; margin: 0; padding: 0 }
.legend li { display: flex; align-items: center; gap: 5px }
.legend .night { flex: none; width: 13px; height: 13px }
