# Berths Free Tonight

A dockmaster's berth table. It finds room for visiting boats in the gaps that are left while the regular holders are away. It starts with Gannet Haven, a made-up marina of 21 berths, and keeps your changes in the browser. There's no server.

It's written in Stet, whose pages are experimental, and has only been tried in Chromium.

    stet run --watch    # serves it at http://127.0.0.1:8080, and needs Node 22.15 or later
    stet test           # the page tests need Chromium too
    stet prove
    stet release        # writes the site to site/dist

## Using it

- **A visitor calls.** Type the length, beam, draft and nights. On the slip, sizes are in meters, or in feet if you write `38 ft` or `6'6`. Suitable berths rise to the top, and the rest say why they fail. Once the boat has a name, Enter places it in the snuggest, or **Place** in any other. Escape clears the slip.
- **He wants a later day.** Type it in **Arrives**, and Place becomes **Book**. The bookings are listed above the table, where you can **Check in** or **Cancel** one. **Change** lets you move it, or change its dates, name or size.
- **A holder is coming home early.** Change her **Returns** cell to `tomorrow`, `Friday` or `Mar 9`, or clear it if she's home. If her guest or a booking has to move, a notice names the berths that would take the boat, and one click moves it.
- **A skipper wants to stay on.** Click **One more night** on his due-out notice, or **One more night for all** above the notices when two or more guests are due out.
- **Anything else has changed.** Double-click a cell, tap it twice, type over it, or paste from a spreadsheet. The table asks before it renames a guest or clears a holder. The **⋯** beside a guest lets you move him, correct his boat's size or check him out. **Move** saves any correction first, and goes by it.
- Click a heading to sort. Search, filters and **Group by dock** are above the table, and the depth margin, Undo and Redo are at the top of the page.

## The rules

These are **proved**, for every marina, boat and stay, except where a line says otherwise. The proofs cover the rules. That a click reaches the berth or boat that you pressed is only tested.

**Finding a berth**

- A boat fits if it's no longer or wider than the berth, and its draft plus the margin is no more than the low-water depth.
- A visitor is placed exactly when the boat fits and every night is free of the holder, the guest and the bookings. Leaving on the day that the holder returns is fine, and a day later isn't.
- The ranking has every berth once. The suitable ones come first: the shortest, then the narrowest, the shallowest, and the one whose gap ends soonest. A gap ends on the first night that the holder is home or the berth is booked.
- Each of the other berths has all of its true reasons for failing, with the right figures, and no others. Of the bookings in the way, just the earliest is given.
- The shorter stay that's offered is the longest that any berth could give. There's none only if no berth could give one.
- A berth is "Free" tonight exactly when it has no guest, no holder at home and no booking for tonight. It's "Booked" when it has only the booking.

**Guests and bookings**

- A booking is made by the same rule as a placing, for an arrival from today to 365 days ahead. A move follows that rule for the rest of the stay, and Check in follows it from tonight. A booking is never in its own way.
- No two guests share a berth. No change promises a berth to two boats for tonight or a later night, and nor does the passing of a day. An overdue guest may still be lying in a berth that's booked for tonight, which flags the booking.
- A later leaving day is refused exactly when the boat doesn't fit, or it adds a night on which the holder is home or the berth is booked, or the stay would pass 365 nights. No stay is longer than that, if its first night is known.
- A booking's new dates are accepted exactly when they keep to the limits under Bookings, and any night that they add is free in a berth that the boat fits. Once its leaving day has come, a booking can only be canceled.
- No guest or booking gains a night in a berth that the boat doesn't fit. No booking gains one on which the holder is home.
- A change to a guest, a booking, a berth or the margin changes just what was asked. Check in keeps the booking's name, boat, berth and leaving day.
- A refused placing, booking, move, check-in or change of dates changes nothing. A correction that **Move** saved first on a guest's card still stands.
- The list of bookings has each one once, by arrival.

**Notices**

- A guest is flagged exactly when his boat doesn't fit or the holder is home by his last night, which is tonight if he's overdue. A booking is flagged exactly when the rule under Bookings says so.
- A flag gives the true reasons, and names exactly the berths that would take the boat, snuggest first. A move to any of them is accepted and clears the flag.
- **End the stay** is offered whenever leaving sooner would clear a guest's flag. It's accepted, clears the flag, and takes no more nights than it must.
- A guest is due out exactly when his leaving day has come.
- **One more night** makes a guest's leaving day tomorrow exactly when he's due out and could stay tonight. It changes nothing else, and never shortens a stay. That it acts on just the notices that were showing, and that its message names the right boats, is only tested.

**Editing the table**

- An edit or a paste changes just its own cells, except that clearing a holder clears her date. It never adds or removes a guest, moves him to another row, alters his boat's size or changes a booking. A guest stays with his row when its berth is renamed.
- It's refused, as a whole, exactly when it would give two berths one name, give a return date to no holder, clear a guest's cell, edit a guest who isn't there, or set a leaving day that has passed or is refused above. A paste that also changes a berth is judged by the berth's new details.
- The question before an edit lists exactly the guests that it would rename and the holders that it would clear.
- A pasted date means the same day as if it were typed, or else is refused. One that could be typed is always taken if it's at most 182 days ahead.
- Those rules start once the cells have been read. Which day or size a text stands for, and refusing a text that can't be read, are only tested.

**Across the whole page**

- A guest is taken off the table only from his due-out notice or his card, or by Undo, Redo or Reset. A booking is taken off the list only from its due-in notice or its row, or by the same three. That it's just the Check out, Check in and Cancel buttons there that do so is only tested.
- Reset needs a yes. So does clearing a holder, or renaming a guest anywhere but on his card, unless it's by Undo or Redo. Replacing a holder's name with another needs none.
- Every change that's saved shows a message.
- Changes go by the clock's date, even if the page still shows yesterday's. For a placing, and for an edit whose yes comes after midnight, that's only tested.
- A tab that's out of date can't mistake a new guest or booking for an earlier one, even after Undo or Reset. That's proved of those that you add. It doesn't hold for the four sample guests that Reset brings back.

Where the proofs stop:

- They don't say what's drawn, or that the page passes the rules the right values. They say nothing of a step that panics.
- They don't cover which marina Undo and Redo bring back, the first saving of the sample, or a save that the browser has lost or damaged.
- That no berth is promised twice is proved of each change, given that it was so before. It takes the device's date never to go back, and isn't checked when a save is read.
- The rules under "Across the whole page" rest on Stet's experimental model of a page. They're stated in app.stet and office.stet, under site/src, and see a save only where `office` calls `about_to_save` or `about_to_restore`. The rest are stated beside their functions.

These are **checked as the page runs**: that sizes, the margin and the nights are in range, that no name is blank, and that a yes drops only the names that were listed. A saved marina is checked for bad sizes and names, guests who share a berth and the limit on a stay or a booking each time that it's read. If it fails, the page says so and shows the sample.

These are also **only tested**:

- working out today's date, that a day is the same in every browser language, and refusing a date in figures or a pasted one that needs its year
- where a two-digit year counts, and that two days of a month aren't taken for a day and a year
- everything under Clicks and taps, though the tests can't pause between the halves of a mouse's double click, so a double tap stands in for that
- that a refused or canceled edit saves nothing, that a double click acts once, and the question's focus
- the wording of reasons and messages, which bookings a message names, and the reasons for refusing a booking's new dates
- the room to spare, the order of berths that fail, and the counts of notices and free berths
- sorting, filters, groups, the drawings and the layout
- Undo, saving and two tabs at once

## Clicks and taps

- A click, a double click or a tap acts on the berth that was pressed, and never on another that moves into its place.
- A click selects just its cell, at any edge of the table. Dragging selects the cells from there to the pointer.
- Pressing another cell, with the mouse or a finger, first saves the open cell or the margin, or else refuses it or asks about it. So does pressing a button.
- **Place in B6** and **Book in B6** then use B6. If it no longer suits, the message says why, and the call stays on the slip.

Where the ticket was silent:

- What a press saves is announced at once, but the page shows it only when you let go.
- A press that moves up to 4 pixels is still a click. Neither a press nor a drag scrolls the table, so turn the wheel or use Shift to select more.
- If the page changes between the halves of a double click, the second half doesn't reach whatever is now under the pointer. Two taps in one place within half a second are a double tap.
- If the open cell brings a question, the press does nothing more. Answer, and press again.
- If the edit hides the row that was pressed, the keys go to **Show all** or **Group by dock**, and not to the row that takes its place.

## Bookings

- **Arrives** is read like a day typed in the table, and blank means tonight. It can't have passed, or be over 365 days ahead. A later day makes a booking, and a berth can have many.
- A booking holds its remaining nights: from its arrival, or tonight if that's later, up to its leaving day. A guest holds the nights before his leaving day, and always tonight. No placing, booking, move or longer stay may take a held night, and the reason names the earliest booking in the way. One boat may arrive on the day that another leaves.
- "Free 3 nights" counts up to the holder's return or the next booking. A berth that would be free tonight but for a booking reads "Booked", and isn't counted as free.
- A booking can always drop nights. To add any, the boat has to fit and those nights have to be free. A move needs all its remaining nights, and keeps its dates. A booking never stands in its own way, and a refusal changes nothing.
- From its arrival day a booking is due in. Check in is judged as a placing from tonight, and keeps the leaving day. A boat that doesn't come keeps its nights. Once its leaving day comes, it holds nothing, isn't flagged, and can only be canceled.
- A booking is flagged when its boat doesn't fit, or the holder is home on one of its remaining nights, or it holds tonight and the berth's guest is past his leaving day.
- Only Check in, Cancel, Undo, Redo and Reset take a booking off the list, and each is announced.

Where the ticket was silent:

- A day in Arrives keeps the date that it meant when it was typed, even if midnight passes before it's booked.
- New dates keep to the slip's limits, and the 365 nights count from the arrival. A late boat may keep an arrival that has passed. Its leaving day can be today, which gives up all its nights, but no earlier.
- An early check-in is refused if it would make a stay of over 365 nights.
- On a booking's card, Move waits until any new dates or details are saved, and Save dates waits for new details. So each button is one change.
- A guest who is due out today doesn't flag the boat that's due in, though he has to be checked out before it can check in.
- Cancel asks nothing, as Check out doesn't. A booking whose leaving day has come is no longer due in, and search still finds it.

## One more night

- It makes a due-out guest's leaving day tomorrow, by the clock, however long ago he was due to go. It asks nothing.
- **One more night for all** does that for the guests on the due-out notices that are showing, whatever the table's search or filters. One message names everyone whose day changed, and one Undo takes back the whole click.
- A guest who has been checked out, or is no longer due out, is left as he is. If that leaves nothing to do, the message says so.
- A double click acts once. A notice that's raised by the press itself, as it saves an open cell, isn't included.
- "To see to (5)" counts the notices of every kind. It stays in sight with One more night for all while they scroll.

Where the ticket was silent:

- One more night is a longer stay, so it's refused as one typed in Leaves would be: if the boat doesn't fit, the holder is home tonight, the berth is booked tonight, or the stay would pass 365 nights. The guest keeps his day and his notice.
- One refusal doesn't hold up the other guests. A second message names each boat that can't stay, and why.
- A click that changes nothing isn't a step for Undo.
- A guest who is both flagged and due out has two notices, and both are counted.

## Where the brief was silent

- Tonight goes by the device's calendar. A stay lasts up to 365 nights from the guest's first, however often it's lengthened. For a guest who was saved before the page kept first nights, the 365 count from tonight, and a longer stay that's already saved stands.
- The page may take 30 seconds to show a new date, but changes are judged by the clock. A placing is refused if the date has changed since its offer was drawn.
- A guest keeps his berth until he's checked out, even after the day that he was due to go, since the boat may still be there. The page lists such guests. Only Check out, Undo, Redo and Reset can take a guest off the table, and each is announced.
- A date that's typed with no year is the next such date, unless it fell in the past 30 days. So on March 1, `Sep 15` is this year's and `Feb 27` is two days ago. A weekday alone is the next one, counting today, and one that doesn't match its date is refused. A day shows its year if it's over 30 days past or over half a year ahead.
- Months are in English. A year of two digits is taken to be at most 20 years ahead, and Limits says where one counts.
- A date that's all in figures is accepted only in the form `2027-03-04`, typed or pasted, in every browser language.
- A pasted day means what it would typed, except that one with no year is refused if it would fall over 182 days ahead. That includes a paste into a cell's open editor. One refused cell refuses the whole paste, and the message names its berth.
- An edit, a paste or a Delete in the table asks first if it would rename a guest or clear a holder. One question lists each such berth, and Cancel or Escape changes no cell. A yes makes the whole change as one Undo step, judged by the marina and the date as they are then. It covers just the names that were listed, so it's refused if another tab has since put another name there. A pasted `tomorrow` keeps the day that it meant when it was pasted.
- There's no question for a change that would be refused anyway, a name that comes out the same, renaming a holder, or a rename on the guest's card.
- A holder with no return date, or one that has come, is at home. A berth with no holder is kept for visitors.
- A fact, such as an early return or a new sounding, is recorded even if it flags a guest. A placing, a move or a longer stay is a promise, and is refused by the rules above. Undo and Redo bring back a marina as it was, even with a longer stay, and ask nothing.
- Between berths of the same size, the one whose gap ends soonest, at the holder's return or the next booking, comes first. That saves the longer gap.

## Limits

**Dates**

- Wherever a day is typed or pasted, a two-digit year counts only if the month stands between the day and it, as in `4-Mar-27`, or it follows the day with an apostrophe, as in `Mar 4 '27`. Any other is refused, even `Mar 4, 27`, and the page asks for one day, since `27/28 March` is two. `28th` is never a year, but `27 Mar 28` is March 27, 2028.
- A typed date with no year is taken without a question, however far ahead it falls. On March 1, `Jan 29` in Returns opens the berth for 11 months.
- Switching to another tab saves a half-typed date, so `Mar 2` on the way to `Mar 20` is March 2. The message may have gone by the time that you're back.
- Clearing a holder's date doesn't say when she came home. So a guest who leaves today is flagged as having to move, where `today` in Returns leaves him just due out.
- There's no warning if the device's clock is put back. Two boats can then hold the same night, with no flag.

**The table**

- Replacing holders' names asks nothing, even when a paste lands in the wrong column.
- A new holder inherits the last one's return date.
- A paste that swaps berths' names asks nothing. Guests and bookings stay with their rows, so they're then listed under the new names.
- If an edit takes its row out of a search or a filter, Tab goes on in the row that takes its place.
- The table's size cells take meters only.
- `quay` is a different dock from `Quay`.
- Search doesn't find words that are only drawn, such as "tomorrow" or "at home".
- The strips show the next 14 nights, so a later booking or call isn't drawn on them.
- Berths can be renamed and resized, but not added or removed. The list of them is in site/src/sample.stet.

**The rest**

- A margin that can't be read, such as `0,5`, `0.505` or `6`, goes back to the old one with no message.
- Check in asks nothing, however early it is. On March 1, it makes a booking for August into a stay from tonight.
- After a Reset in another tab, a tab that hasn't yet heard of it can act on one of the four sample guests in place of the one that it shows. If Petrel had been renamed Fulmar, Check out on Fulmar's notice checks Petrel out.
- There's no backup or export, and a reload forgets Undo, so a Reset, a check-out or a cancellation is then final. A damaged save shows the sample with a warning, which the first change takes away, and the page has no way to get the save back.
- A version of the page from before bookings drops them when it saves, so reload any tab that was open before this one was put up.
- The masthead is too wide for a window of 320 pixels, and for a touch screen of 360.
- There's no allowance for fenders, so enter a berth's usable width.

## Stet's parts

The page uses the starter's look, extra/data_table with its grid, extra/undo, icons, and the dialog, toasts, tooltips and shortcuts widgets. It leaves these:

- **The combobox and menus.** A berth is picked from twenty lines of plain text, which suits the browser's own select.
- **Panes.** The slip is only as tall as its fields, so there's nothing to resize.
- **Tabs.** The bookings sit beside the notices, so that the table stays in view with them.
- **The grid's own editor and reader, for dates alone,** since they don't know "tomorrow", and read `4/3` by the browser's language.
- **The grid's own dragging, and its scrolling to a pressed cell,** since together they select cells that the pointer never went to. site/src/pointing.stet takes their place.
