# Berths Free Tonight

A dockmaster's berth table. It finds room for visiting boats in the gaps that are left while the regular holders are away. It starts with Gannet Haven, a made-up marina of 21 berths, and keeps your changes in the browser. There's no server.

It's written in Stet, whose pages are experimental, and has only been tried in Chromium.

    stet run --watch    # serves it at http://127.0.0.1:8080, and needs Node 22.15 or later
    stet test           # the page tests need Chromium too
    stet prove
    stet release        # writes the site to site/dist

## Using it

- **A visitor calls.** Type the length, beam, draft and nights. Sizes are in meters, or in feet if you write `38 ft` or `6'6`. Suitable berths rise to the top, and the rest say why they fail. Once the boat has a name, Enter places it in the snuggest, or **Place** in any other. Escape clears the slip.
- **A holder is coming home early.** Change her **Returns** cell to `tomorrow`, `Friday` or `Mar 9`, or clear it if she's home. If her guest has to move, a notice names the berths that would take him, and one click moves him.
- **Anything else has changed.** Double-click a cell, tap it twice, type over it, or paste from a spreadsheet. The **⋯** beside a guest lets you move him, correct his boat's size or check him out.
- Click a heading to sort. Search, filters and **Group by dock** are above the table, and the depth margin, Undo and Redo are at the top of the page.

## The rules

These are **proved**, for every marina, boat and stay:

- A visitor is placed exactly when the boat fits and every night is free. It fits if it's no longer or wider than the berth, and its draft plus the margin is no more than the low-water depth. Leaving on the day that the holder returns is fine, and a day later isn't.
- A move follows the same rule for the rest of the stay. A refused move or placing changes nothing, and one that succeeds disturbs no other guest. Nor does a check-out.
- No two guests ever share a berth.
- Editing cells, correcting a boat or changing the margin leaves every guest in his berth.
- A later leaving day is refused exactly when it would add a night on which the holder is home.
- The search finds all the suitable berths and no others, and ranks them first: the shortest, then the narrowest, then the shallowest.
- A guest is flagged exactly when his boat doesn't fit or the holder is home by his last night, which is tonight if he's overdue. The flag names exactly the berths that would take him.

The proofs cover the functions in `berths`, `marina`, `search`, `flags` and `edits`, under site/src, and say nothing of a call that panics.

These are **only tested**: reading sizes and dates from what's typed; which field a cell changes; the reasons and figures that are shown; the order of berths that tie or fail; the offer of a shorter stay; sorting, filters and groups; the drawings; Undo, saving and two tabs at once; and that the page passes the rules the right values and shows their answers.

## Where the brief was silent

- A stay begins tonight, by the device's calendar, and lasts up to 365 nights in all, however often it's lengthened. For a guest who was saved before the page kept first nights, the 365 count from tonight, and a longer stay that's already saved stands. There are no bookings ahead.
- A guest keeps his berth until he's checked out, even after the day that he was due to go, since the boat may still be there. The page lists such guests. Only Check out, Undo, Redo and Reset can take a guest off the table, and each is announced.
- A date that's typed with no year is the next such date, unless it fell in the past 30 days. So on March 1, `Sep 15` is this year's and `Feb 27` is two days ago. A weekday alone is the next one, counting today, and one that doesn't match its date is refused. A day shows its year if it's over 30 days past or over half a year ahead.
- A date that's pasted, or typed in figures such as `3/9`, is read by the table itself. Without a year or a weekday it's taken as this calendar year's, or refused if that's over half a year ahead.
- A holder with no return date, or one that has come, is at home. A berth with no holder is kept for visitors.
- A fact, such as an early return or a new sounding, is recorded even if it flags a guest. A promise, such as a placing, a move or a longer stay, is refused if it can't be kept.
- Between berths of the same size, the one whose holder is back soonest comes first, which saves the longer gap.
- There's no allowance for fenders, so enter a berth's usable width.
- Berths can be renamed and resized, but not added or removed. The list of them is in site/src/sample.stet.

## Stet's parts

The page uses the starter's look, extra/data_table with its grid, extra/undo, icons, and the dialog, toasts, tooltips and shortcuts widgets. It leaves these:

- **The combobox and menus.** A berth is picked from twenty lines of plain text, which suits the browser's own select.
- **Panes.** The slip is only as tall as its fields, so there's nothing to resize.
- **The grid's own editor, for dates alone,** since it doesn't read "tomorrow" or "Dec 28".
