# Berths Free Tonight

A dockmaster's berth table. It finds room for visiting boats in the gaps that are left while the regular holders are away. It starts with Gannet Haven, a made-up marina of 21 berths, and keeps your changes in the browser. There's no server.

It's written in Stet, whose pages are experimental, and has only been tried in Chromium.

    stet run --watch    # serves it at http://127.0.0.1:8080, and needs Node 22.15 or later
    stet test           # the page tests need Chromium too
    stet prove
    stet release        # writes the site to site/dist

## Using it

- **A visitor calls.** Type the length, beam, draft and nights. On the slip, sizes are in meters, or in feet if you write `38 ft` or `6'6`. Suitable berths rise to the top, and the rest say why they fail. Once the boat has a name, Enter places it in the snuggest, or **Place** in any other. Escape clears the slip.
- **He wants a later day.** Type it in **Arrives**, and Place becomes **Book**. The bookings are listed above the table, where you can **Check in** or **Cancel** one. **Change** lets you move it, or change its dates, name or size.
- **A holder is coming home early.** Change her **Returns** cell to `tomorrow`, `Friday` or `Mar 9`, or clear it if she's home. If her guest or a booking has to move, a notice names the berths that would take the boat, and one click moves it.
- **A skipper wants to stay on.** Click **One more night** on his due-out notice, or **One more night for all** above the notices when two or more guests are due out.
- **Anything else has changed.** Double-click a cell, tap it twice, type over it, or paste from a spreadsheet. The table asks before it renames a guest or clears a holder. The **⋯** beside a guest lets you move him, correct his boat's size or check him out. **Move** saves any correction first, and goes by it.
- Click a heading to sort. Search, filters and **Group by dock** are above the table, and the depth margin, Undo and Redo are at the top of the page.

## The rules

These are **proved**, for every marina, boat and stay:

- A visitor is placed exactly when the boat fits and every night is free of the holder, the guest and the bookings. A booking is made by the same rule, for an arrival that's from today to 365 days ahead. A boat fits if it's no longer or wider than the berth, and its draft plus the margin is no more than the low-water depth. Leaving on the day that the holder returns is fine, and a day later isn't.
- A move follows the same rule for the rest of the stay, and so does Check in, from tonight and for up to 365 nights. A booking isn't in its own way. A refused placing, booking, move, check-in or change of dates changes nothing.
- No change promises a berth to two boats for tonight or any later night, and nor does the passing of a day. An overdue guest may still be lying in a booked berth, which flags the booking.
- A booking's new dates are accepted exactly when they keep to the limits below, and every night that they add is free in a berth that the boat fits. No booking ever gains a night where its boat doesn't fit or the holder is home. Once its leaving day has come, it can only be canceled.
- Placing, moving, correcting, checking out or setting a leaving day changes just what was asked, of just that guest. The same goes for a booking, and Check in makes it a guest with its name, boat, berth and leaving day. Changing a berth or the margin changes nothing else.
- No two guests ever share a berth, and no stay whose first night is known lasts over 365 nights.
- A later leaving day is refused exactly when the boat doesn't fit its berth, or it would add a night on which the holder is home or the berth is booked, or one past that limit. A paste goes by the sizes that it leaves. No placing, move or edit gives a guest more nights in a berth that his boat doesn't fit.
- An edit or a paste changes just the cells that it names, except that clearing a holder clears her date. It never adds, removes or moves a guest, alters his boat or changes a booking. Once its cells have been read, it's refused, as a whole, exactly when it would give two berths one name, give a return date to no holder, clear a guest's cell, edit a guest who isn't there, or set a leaving day that has passed or that the rule above refuses.
- The ranking has every berth exactly once. The suitable ones come first: the shortest, then the narrowest, the shallowest, and the one whose gap ends soonest. Each of the rest has all of its true reasons for failing, with the right figures, and no others. Of the bookings in the way, just the earliest is given.
- The shorter stay that's offered is the longest that any berth could give, and there's none only if no berth could give one.
- A guest is flagged exactly when his boat doesn't fit or the holder is home by his last night, which is tonight if he's overdue. The flag names exactly the berths that would take him, snuggest first, and a move to any of them is accepted and clears it.
- A booking is flagged exactly when the rule under Bookings says so. Its flag has the true reasons and names exactly the berths that would take it, snuggest first. A move to any of them is accepted and clears it.
- **End the stay** is offered whenever leaving sooner would clear the flag. It's accepted, clears the flag, and takes no more nights than it must.
- A berth counts as free tonight exactly when it has no guest, no holder at home and no booking for tonight, and as booked when it has only the booking. Its gap ends on the first night that the holder is home or it's booked.
- The list has every booking once, by arrival.
- A pasted text is read as the day that it would be typed, or else is refused. It's always read if that day is at most 182 days ahead.
- The names found for the table's question are exactly those of the guests that the change would rename and the holders that it would clear.
- Of the guests that it's asked for, One more night makes tomorrow the leaving day of exactly those who are due out and can have tonight. It changes nothing else, and never shortens a stay. It reports exactly the guests whose day changed, and its message holds every name that it's given.
- The guests found to be due out are exactly those whose leaving day has come.
- No guest is renamed, except on his card, and no holder is cleared, without a yes. That leaves out Undo and Redo.
- No handler but Check out, Undo, Redo and Reset can take a guest off the table, and none but Check in, Cancel, Undo, Redo and Reset can take a booking off the list. Reset only runs after a yes. Every change that they save shows a message.
- Bookings, check-ins, moves, leaving days, One more night, typed or pasted days and Reset go by the clock's date, even if the page is still showing yesterday's.
- A new guest never takes over an earlier guest's id, nor a booking an earlier booking's, even after Undo or Reset. So a tab that's out of date can't mistake one for the other.

Where the proofs stop:

- All but the last four are about the functions in `berths`, `bookings`, `marina`, `search`, `flags`, `booking_flags`, `edits`, `extra_night`, `sheet`, `days`, `wording` and `losses`, under site/src. They don't say what's drawn, or that the page passes those functions the right values, and they say nothing of a call that panics.
- That no berth is promised twice is proved of each change, given that it was so before. It takes the device's date never to go back, and isn't checked when a save is read.
- The last four are stated in app.stet and office.stet, and rest on Stet's experimental model of a page. They see what's saved where `office` calls `about_to_save` or `about_to_restore`. They don't cover which marina Undo and Redo bring back, the first saving of the sample, or a save that the browser has lost or damaged.

These are **checked as the page runs**: that sizes, the margin and the nights are in range, that no name is blank, and that a yes drops only the names that were listed. A saved marina is checked for bad sizes and names, guests who share a berth and the limit on a stay or a booking each time that it's read. If it fails, the page says so and shows the sample.

These are **only tested**: which size or day a text stands for, and that a day is the same in every browser language; refusing figures, and a pasted date that needs its year; that a refused or canceled edit saves nothing; the question's focus; working out today's date, and that a placing goes by it; the wording of reasons and messages, and the room to spare; the order of berths that fail; the reasons for refusing a booking's new dates; which bookings a message names; which guests One more night is asked for, looking up their names, and that a double click acts once; the count of notices; sorting, filters and groups; the drawings and the layout; Undo, saving and two tabs at once; and that the page passes the rules the right values and shows their answers.

## Bookings

- **Arrives** is read like a day typed in the table, and blank means tonight. It can't have passed, or be over 365 days ahead. A later day makes a booking, and a berth can have many.
- A booking holds its remaining nights: from its arrival, or tonight if that's later, up to its leaving day. A guest holds the nights before his leaving day, and always tonight. No placing, booking, move or longer stay may take a held night, and the reason names the earliest booking in the way. One boat may arrive on the day that another leaves.
- "Free 3 nights" counts up to the holder's return or the next booking. A berth that would be free tonight but for a booking reads "Booked", and isn't counted as free.
- A booking can always drop nights. To add any, the boat has to fit and those nights have to be free. A move needs all its remaining nights, and keeps its dates. A booking never stands in its own way, and a refusal changes nothing.
- From its arrival day a booking is due in. Check in is judged as a placing from tonight, and keeps the leaving day. A boat that doesn't come keeps its nights. Once its leaving day comes, it holds nothing, isn't flagged, and can only be canceled.
- A booking is flagged when its boat doesn't fit, or the holder is home on one of its remaining nights, or it holds tonight and the berth's guest is past his leaving day.
- Only Check in, Cancel, Undo, Redo and Reset take a booking off the list, and each is announced.

Where the ticket was silent:

- A day in Arrives keeps the date that it meant when it was typed, even if midnight passes before it's booked.
- New dates keep to the slip's limits, and the 365 nights count from the arrival. A late boat may keep an arrival that has passed. Its leaving day can be today, which gives up all its nights, but no earlier.
- An early check-in is refused if it would make a stay of over 365 nights.
- On a booking's card, Move waits until any new dates or details are saved, and Save dates waits for new details. So each button is one change.
- A guest who is due out today doesn't flag the boat that's due in, though he has to be checked out before it can check in.
- Cancel asks nothing, as Check out doesn't. A booking whose leaving day has come is no longer due in, and search still finds it.

## One more night

- It makes a due-out guest's leaving day tomorrow, by the clock, however long ago he was due to go. It asks nothing.
- **One more night for all** does that for the guests on the due-out notices that are showing, whatever the table's search or filters. One message names everyone whose day changed, and one Undo takes back the whole click.
- A guest who has been checked out, or is no longer due out, is left as he is. If that leaves nothing to do, the message says so.
- A double click acts once. A notice that's raised by the press itself, as it saves an open cell, isn't included.
- "To see to (5)" counts the notices of every kind. It stays in sight with One more night for all while they scroll.

Where the ticket was silent:

- One more night is a longer stay, so it's refused as one typed in Leaves would be: if the boat doesn't fit, the holder is home tonight, the berth is booked tonight, or the stay would pass 365 nights. The guest keeps his day and his notice.
- One refusal doesn't hold up the other guests. A second message names each boat that can't stay, and why.
- A click that changes nothing isn't a step for Undo.
- A guest who is both flagged and due out has two notices, and both are counted.

## Where the brief was silent

- Tonight goes by the device's calendar. A stay lasts up to 365 nights from the guest's first, however often it's lengthened. For a guest who was saved before the page kept first nights, the 365 count from tonight, and a longer stay that's already saved stands.
- The page may take 30 seconds to show a new date, but changes are judged by the clock. A placing is refused if the date has changed since its offer was drawn.
- A guest keeps his berth until he's checked out, even after the day that he was due to go, since the boat may still be there. The page lists such guests. Only Check out, Undo, Redo and Reset can take a guest off the table, and each is announced.
- A date that's typed with no year is the next such date, unless it fell in the past 30 days. So on March 1, `Sep 15` is this year's and `Feb 27` is two days ago. A weekday alone is the next one, counting today, and one that doesn't match its date is refused. A day shows its year if it's over 30 days past or over half a year ahead.
- Months are in English. A date in words may have a year of two digits, which comes after its day, as in `4-Mar-27`, and is taken to be at most 20 years ahead.
- A date that's all in figures is accepted only in the form `2027-03-04`, typed or pasted, in every browser language.
- A pasted day means what it would typed, except that one with no year is refused if it would fall over 182 days ahead. That includes a paste into a cell's open editor. One refused cell refuses the whole paste, and the message names its berth.
- An edit, a paste or a Delete in the table asks first if it would rename a guest or clear a holder. One question lists each such berth, and Cancel or Escape changes no cell. A yes makes the whole change as one Undo step, judged by the marina and the date as they are then. It covers just the names that were listed, so it's refused if another tab has since put another name there. A pasted `tomorrow` keeps the day that it meant when it was pasted.
- There's no question for a change that would be refused anyway, a name that comes out the same, renaming a holder, or a rename on the guest's card.
- A holder with no return date, or one that has come, is at home. A berth with no holder is kept for visitors.
- A fact, such as an early return or a new sounding, is recorded even if it flags a guest. A placing, a move or a longer stay is a promise, and is refused by the rules above. Undo and Redo bring back a marina as it was, even with a longer stay, and ask nothing.
- Between berths of the same size, the one whose gap ends soonest, at the holder's return or the next booking, comes first. That saves the longer gap.

## Limits

- There's no backup or export, and a reload forgets Undo, so a Reset, a check-out or a cancellation is then final.
- A version of the page from before bookings drops them when it saves, so reload any tab that was open before this one was put up.
- The strips show the next 14 nights, so a later booking or call isn't drawn on them.
- The masthead is too wide for a window of 320 pixels.
- `quay` is a different dock from `Quay`.
- The table's size cells take meters only.
- Search doesn't find words that are only drawn, such as "tomorrow" or "at home".
- There's no allowance for fenders, so enter a berth's usable width.
- Berths can be renamed and resized, but not added or removed. The list of them is in site/src/sample.stet.

## Stet's parts

The page uses the starter's look, extra/data_table with its grid, extra/undo, icons, and the dialog, toasts, tooltips and shortcuts widgets. It leaves these:

- **The combobox and menus.** A berth is picked from twenty lines of plain text, which suits the browser's own select.
- **Panes.** The slip is only as tall as its fields, so there's nothing to resize.
- **Tabs.** The bookings sit beside the notices, so that the table stays in view with them.
- **The grid's own editor and reader, for dates alone,** since they don't know "tomorrow", and read `4/3` by the browser's language.
