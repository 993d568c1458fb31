@import "stet/look";

@palette { color: #17395c; gray: warm }

/* A notice in a harbor office: navy ink on paper, with starboard green and port red. */
:root {
  --radius: 3px;
  --font-size: 14px;
  --serif: "Iowan Old Style", "Palatino Linotype", Palatino, Georgia, serif;
  --paper: light-dark(#f5f1e6, #151412);
  --slip: light-dark(#fffdf8, #1f1d1a);
  --ink: light-dark(#17304b, #dfe6ee);
  --faint: light-dark(#62676d, #9aa5b1);
  --rule: light-dark(#dcd5c3, #423d36);
  --green: light-dark(#17663f, #7bd3a2);
  --green-wash: light-dark(#e6f2e4, #182f27);
  --red: light-dark(#ab2a1e, #ff9d91);
  --red-wash: light-dark(#fbe8e2, #3a2020);
  --amber: light-dark(#855500, #e8bb62);
  --amber-wash: light-dark(#faf0d2, #332a16);
  --violet: light-dark(#5f3399, #c7a8f5);
  --violet-wash: light-dark(#e9ddf8, #33274a);
}

body { background: var(--paper); color: var(--ink) }

main {
  display: flex;
  flex-direction: column;
  gap: 14px;
  max-width: 1520px;
  min-height: 100dvh;
  margin-inline: auto;
  padding: 16px clamp(12px, 2vw, 28px);
}

/* The notices and the bookings. */
.desk { display: flex; flex: none; flex-direction: column; gap: 14px }
.desk:not(:has(li, table)) { display: none }

/* The legend ends the page, so messages that start above it never cover it. */
.toasts { --toasts-inset: auto 1rem 5rem auto }
.toast { max-height: 25dvh; overflow-y: auto }

/* A message that comes up during a press mustn't take the click from what's under it. */
main:active .toasts:not(:active),
main:active .toasts:not(:active) * { pointer-events: none }

/* On a phone, that's where an open dialog has its buttons. */
@media (width < 560px) {
  :root:has(:modal) .toasts { --toasts-inset: auto 1rem 1rem auto }
}

/* Where there's room, the slip stays in view and only the table scrolls. */
@media screen and (width >= 1000px) and (height >= 600px) {
  main { height: 100dvh; padding-bottom: 10px }
  .desk { flex-direction: row; align-items: start }
  .desk > * { flex: 1 1 0 }
  .toasts { --toasts-inset: auto 1rem 2.5rem auto }
}

button.small:not(.primary) { border: 1px solid var(--faint); background: var(--slip) }

/* A question lists each berth on a line of its own, and a long list scrolls under its heading. */
dialog.confirm > p { max-height: 50dvh; margin-top: 10px; overflow-y: auto; white-space: pre-line }

/* A boat's name. */
cite { font-family: var(--serif); font-size: 1.12em; font-style: italic }

main h2 {
  display: flex;
  align-items: center;
  gap: 8px;
  margin: 0;
  font-size: 12px;
  font-weight: 700;
  letter-spacing: 0.12em;
  text-transform: uppercase;
}

.boat-fields { display: flex; flex-wrap: wrap; align-items: start; gap: 6px 10px }
.boat-fields label { gap: 3px; min-width: 0 }
.boat-fields .name { flex: 2.4 1 130px }
.boat-fields .figure { flex: 1 1 68px }
.boat-fields .day-field { flex: 1.5 1 104px }
.boat-fields small { white-space: nowrap }
.boat-fields input { width: 100%; min-width: 0; height: 40px; font-size: 18px }

@media (width < 560px) {
  .boat-fields .name { flex-basis: 100% }
}

/* The card for a guest or a booking. */
.boat-card { width: 560px; max-width: calc(100vw - 24px); background: var(--slip); color: var(--ink) }
.boat-card h2 { font-size: 24px; letter-spacing: 0; text-transform: none; overflow-wrap: anywhere }
.boat-card :is(form, footer) { padding-top: 14px; border-top: 1px solid var(--rule) }
.boat-card form { gap: 8px; max-width: none }
.boat-card .move { display: grid; grid-template-columns: minmax(0, 1fr) auto; align-items: end }
.boat-card .move button { align-self: end }
.boat-card select { width: 100%; min-width: 0 }
.boat-card footer { display: flex; justify-content: space-between }
.boat-card footer > :only-child { margin-left: auto }
