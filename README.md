# Berths Free Tonight

This page helps a dockmaster find a berth for a visiting boat, in the gaps that are left while the regular berth holders are away. When a holder comes home early, it tells him who has to move, and where to. It has no server, and keeps your changes in the browser.

To start it, you need Stet and Node 22.15 or later. Run `stet run --watch` in this folder, and open http://127.0.0.1:8080. You'll see Gannet Haven, a made-up marina of 21 berths. Stet's pages are experimental, and this one has only been tried in Chromium.

## An example

This works on any day. If you've opened the page before, first click **Reset** and then **Replace them**, to get a new sample marina.

1. A visitor calls on the radio. On the slip at the top, type `Tern` in Boat's name, `11` in Length, `3.7` in Beam, `1.9` in Draft and `3` in Nights. B6, C1, C6, C3 and Q3 rise to the top of the table, and the slip says "B6, Middle is the snuggest of 5". The other berths say why they fail, so B5 reads "0.10 m too shallow".
2. Click **Place in B6**. The page says "Placed Tern in B6 for 3 nights."
3. Maggie Carne, who holds B3, phones to say that she's coming home early. Double-click B3's Returns cell, replace its date with `tomorrow`, and press Enter. The page says "Changed the holder's return at B3. Kittiwake must move."
4. Kittiwake is the guest in her berth. A notice above the table begins "Kittiwake must move from B3: holder back tomorrow.", and offers C1, C3 and Q3. Click **C1** there. The page says "Moved Kittiwake from B3 to C1.", and B3 now reads "Free 1 night".

## What is proved, and what is only tested

The rules for who may have a berth on which nights are proved, for every marina, boat and stay. So are the rules for who has to move, for what an edit changes, and for what can take a guest off the table. Each subject below lists its proved rules first, and then those that are only tested.

What you see and touch is only tested. That takes in the drawings and the layout, the wording of messages, which boats they name, and the reasons given for refusing a booking's new dates. It takes in sorting, filters and groups, the counts, the room to spare, and the order of the berths that fail. It also takes in clicks, reading what you type, working out today's date, Undo, saving, and two tabs at once.

Some things are checked as the page runs: that sizes, the margin and the nights are in range, that no name is blank, and that a yes drops only the names that were listed. Each time that a saved marina is read, it's checked for bad sizes and names, guests who share a berth, and the limit on a stay or a booking. If it fails, the page says so and shows the sample.

The proofs stop here:

- They don't say that the page passes the rules the right values, and they say nothing of a step that panics.
- They don't cover which marina Undo and Redo bring back, the first saving of the sample, or a save that the browser has lost or damaged.
- That no berth is promised twice is proved of each change, given that it was so before. It takes the device's date never to go back, and isn't checked when a save is read.
- The rules under "Every change", and those on what needs a yes, rest on Stet's experimental model of a page. They see a save only where logbook.stet calls `about_to_save` or `about_to_restore`.

## The rules

### Finding a berth

Sizes on the slip are in meters, or in feet if you write `38 ft` or `6'6`. Once the boat has a name, Enter places it in the snuggest berth, or **Place** in any other. Escape clears the slip. A holder with no return date, or one that has come, is at home. A berth with no holder is kept for visitors.

Proved:

- A boat fits if it's no longer or wider than the berth, and its draft plus the depth margin is no more than the low-water depth.
- A visitor is placed exactly when the boat fits and every night is free of the holder, the guest and the bookings. Leaving on the day that the holder returns, or that another boat arrives, is fine, and a day later isn't.
- A guest holds the nights before his leaving day, and always tonight, since the boat may be there until he's checked out. A booking holds its remaining nights: from its arrival, or tonight if that's later, up to its leaving day.
- No two guests share a berth. No change promises a berth to two boats for tonight or a later night, and nor does the passing of a day. An overdue guest may still be lying in a berth that's booked for tonight.
- The ranking has every berth once. The suitable ones come first: the shortest, then the narrowest, the shallowest, and the one whose gap ends soonest, which saves the longer gap. A gap ends on the first night that the holder is home or the berth is booked.
- Each of the other berths has all of its true reasons for failing, with the right figures, and no others. Of the bookings in the way, just the earliest is given.
- The shorter stay that's offered is the longest that any berth could give. There's none only if no berth could give one.
- A berth is "Free" tonight exactly when it has no guest, no holder at home and no booking for tonight. It's "Booked" when it has only the booking.

Only tested:

- "Free 3 nights" counts to the end of the gap. A berth that's "Booked" isn't counted as free.
- A placing is refused if the date has changed since its offer was drawn.

### Guests

The **⋯** beside a guest opens his card, where you can move him, correct his boat's name or size, or check him out.

Proved:

- A move follows the rule for placing, for the rest of the stay.
- A later leaving day is refused exactly when the boat doesn't fit, or it adds a night on which the holder is home or the berth is booked, or the stay would pass 365 nights from its first. For a guest who was saved before the page kept first nights, the 365 count from tonight, and a longer stay that's already saved stands.
- No guest or booking gains a night in a berth that the boat doesn't fit.
- A fact, such as an early return, a new sounding or a boat's true size, is recorded even if someone then has to move.
- A change to a guest, a booking, a berth or the margin changes just what was asked. A refused placing, booking, move, check-in or change of dates changes nothing.

Only tested:

- **Move** saves any correction on the card first, and goes by it. The correction stands even if the move is refused.

### Bookings

Type a later day in **Arrives**, and Place becomes **Book**. A berth can have many bookings. They're listed above the table, where **Change** opens a card for moving one, or changing its dates, name or size.

Proved:

- A booking is made by the rule for placing, for an arrival from today to 365 days ahead. A move follows that rule for the remaining nights, and keeps the dates. A booking is never in its own way, and never gains a night on which the holder is home.
- New dates are accepted exactly when they keep to the slip's limits, and any night that they add is free in a berth that the boat fits. So a booking can always drop nights. The 365 nights count from the arrival. A late boat may keep an arrival that has passed. Its leaving day can be today, which gives up all its nights, but no earlier.
- A booking is due in from its arrival day until its leaving day. Once that has come, it can only be canceled.
- **Check in** is judged as a placing from tonight, so an early one is refused if it would make a stay of over 365 nights. It keeps the booking's name, boat, berth and leaving day.
- The list has each booking once, by arrival.

Only tested:

- Arrives is read like a day typed in the table, and blank means tonight. It keeps the date that it meant when it was typed, even if midnight passes before it's booked.
- On the card, Move waits until any new dates or details are saved, and Save dates waits for new details. So each button is one change.
- Search finds a booking even after its leaving day has come.

### Notices

Proved:

- A guest is flagged exactly when his boat doesn't fit or the holder is home by his last night, which is tonight if he's overdue.
- Until its leaving day, a booking is flagged exactly when its boat doesn't fit, or the holder is home on one of its remaining nights, or it holds tonight and the berth's guest is past his leaving day. A guest who is due out today doesn't flag it, though he has to be checked out before it can check in.
- A flag gives the true reasons, and names exactly the berths that would take the boat, snuggest first. A move to any of them is accepted and clears the flag.
- **End the stay** is offered whenever leaving sooner would clear a guest's flag. It's accepted, clears the flag, and takes no more nights than it must.
- A guest is due out exactly when his leaving day has come.

Only tested:

- "To see to (5)" counts the notices of every kind, and a guest who is both flagged and due out has two. It stays in sight with One more night for all while they scroll.

### One more night

Each due-out notice has this button. **One more night for all** is above the notices when two or more guests are due out.

Proved:

- It makes a guest's leaving day tomorrow exactly when he's due out, however long ago, and the rule for a later leaving day, under Guests, allows him tonight. It changes nothing else, and never shortens a stay.
- A guest who is refused, has been checked out or is no longer due out is left as he is, and doesn't hold up the others.

Only tested:

- One more night for all acts on the due-out notices that are showing, whatever the table's search or filters. A notice that's raised by the press itself, as it saves an open cell, isn't included.
- One message names everyone whose day changed. A second names each boat that can't stay, and why. If there's nothing to do, the message says so.

### Editing the table

Double-click a cell, tap it twice, type over it, or paste from a spreadsheet. Clear a holder's Returns if she's home. Click a heading to sort. Search, filters and **Group by dock** are above the table.

Proved, once the cells' text has been read:

- An edit or a paste changes just its own cells, except that clearing a holder clears her date. It never adds or removes a guest, moves him to another row, alters his boat's size or changes a booking. A guest stays with his row when its berth is renamed.
- It's refused, as a whole, exactly when it would give two berths one name, give a return date to no holder, clear a guest's cell, edit a guest who isn't there, or set a leaving day that has passed or is refused under Guests. A paste that also changes a berth is judged by the berth's new details.
- Clearing a holder, or renaming a guest anywhere but on his card, needs a yes, unless it's by Undo or Redo. The question lists exactly the guests that would be renamed and the holders that would be cleared. So a holder's new name, or a name that comes out the same, needs none.

Only tested:

- A cell that can't be read refuses the whole paste, and the message for a day names its berth. A refused edit saves nothing, and brings no question.
- The question starts with the focus on Cancel, and Cancel or Escape changes no cell.
- A yes makes the whole change, judged by the marina and the date as they are then. It's refused if another tab has since put another name there. A pasted `tomorrow` keeps the day that it meant when it was pasted.

### Dates

Write a day as `tomorrow`, `Friday`, `Mar 9` or `2027-03-09`.

Proved:

- A pasted day means the same as if it were typed, or else is refused. One that could be typed is always taken if it's at most 182 days ahead.

Only tested:

- A pasted day with no year is refused if it would fall over 182 days ahead, even in a cell's open editor.
- A date with no year is the next such date, unless it fell in the past 30 days. So on March 1, `Sep 15` is this year's and `Feb 27` is two days ago. A weekday alone is the next one, counting today, and one that doesn't match its date is refused.
- A day is read the same in every browser language. Months are in English, and a date that's all in figures is accepted only in the form `2027-03-04`. A year of two digits is taken to be at most 20 years ahead, and Limits says where one counts.
- A day shows its year if it's over 30 days past or over half a year ahead.
- Tonight goes by the device's calendar. The page may take 30 seconds to show a new date.

### Every change

The depth margin, Undo, Redo and Reset are at the top of the page.

Proved:

- A guest is taken off the table only from his due-out notice or his card, or by Undo, Redo or Reset. A booking is taken off the list only from its due-in notice or its row, or by the same three. That it's just the Check out, Check in and Cancel buttons there that do so is only tested.
- Reset needs a yes.
- Every change that's saved shows a message.
- Changes go by the clock's date, even if the page still shows yesterday's. For a placing, and for an edit whose yes comes after midnight, that's only tested.
- A tab that's out of date can't mistake a new guest or booking for an earlier one, even after Undo or Reset. That holds for those that you add, and Limits has the exception for the sample's guests.

Only tested:

- A whole paste, a yes or a click on One more night is one step for Undo. A click that changes nothing isn't a step.
- Undo and Redo bring back a marina as it was, even with a longer stay.
- Check out, Cancel, One more night, Undo and Redo ask nothing.

### Clicks and taps

These are all only tested. The tests can't pause between the halves of a mouse's double click, so a double tap stands in for that.

- A click, a double click or a tap acts on the berth or boat that was pressed, and never on another that moves into its place.
- A double click acts once. If the page changes between its halves, the second doesn't reach whatever is now under the pointer. Two taps in one place within half a second are a double tap.
- A click selects just its cell, at any edge of the table, and a press that moves up to 4 pixels is still a click. Dragging selects the cells from there to the pointer. Neither a press nor a drag scrolls the table, so turn the wheel or use Shift to select more.
- Pressing another cell or a button, with the mouse or a finger, first saves the open cell or the margin, or else refuses it or asks about it. What it saves is announced at once, but the page shows it only when you let go.
- **Place in B6** and **Book in B6** then use B6. If it no longer suits, the message says why, and the call stays on the slip.
- If the open cell brings a question, the press does nothing more. Answer, and press again.
- If the edit hides the row that was pressed, the keys go to **Show all** or **Group by dock**, and not to the row that takes its place.

## Limits

**Dates**

- Wherever a day is typed or pasted, a two-digit year counts only if the month stands between the day and it, as in `4-Mar-27`, or it follows the day with an apostrophe, as in `Mar 4 '27`. Any other is refused, even `Mar 4, 27`, and the page asks for one day, since `27/28 March` is two. `28th` is never a year, but `27 Mar 28` is March 27, 2028.
- A typed date with no year is taken without a question, however far ahead it falls. On March 1, `Jan 29` in Returns opens the berth for 11 months.
- Switching to another tab saves a half-typed date, so `Mar 2` on the way to `Mar 20` is March 2. The message may have gone by the time that you're back.
- Clearing a holder's date doesn't say when she came home. So a guest who leaves today is flagged as having to move, where `today` in Returns leaves him just due out.
- There's no warning if the device's clock is put back. Two boats can then hold the same night, with no flag.

**The table**

- Replacing holders' names asks nothing, even when a paste lands in the wrong column.
- A new holder inherits the last one's return date.
- A paste that swaps berths' names asks nothing. Guests and bookings stay with their rows, so they're then listed under the new names.
- If an edit takes its row out of a search or a filter, Tab goes on in the row that takes its place.
- The table's size cells take meters only.
- `quay` is a different dock from `Quay`.
- Search doesn't find words that are only drawn, such as "tomorrow" or "at home".
- The strips show the next 14 nights, so a later booking or call isn't drawn on them.
- Berths can be renamed and resized, but not added or removed. The list of them is in site/src/sample.stet.

**The rest**

- A margin that can't be read, such as `0,5`, `0.505` or `6`, goes back to the old one with no message.
- Check in asks nothing, however early it is. On March 1, it makes a booking for August into a stay from tonight.
- After a Reset in another tab, a tab that hasn't yet heard of it can act on one of the four sample guests in place of the one that it shows. If Petrel had been renamed Fulmar, Check out on Fulmar's notice checks Petrel out.
- There's no backup or export, and a reload forgets Undo, so a Reset, a check-out or a cancellation is then final. A damaged save shows the sample with a warning, which the first change takes away, and the page has no way to get the save back.
- A version of the page from before bookings drops them when it saves, so reload any tab that was open before this one was put up.
- The masthead is too wide for a window of 320 pixels, and for a touch screen of 360.
- There's no allowance for fenders, so enter a berth's usable width.

## Working on the code

    stet test       # the page tests need Chromium too
    stet prove
    stet release    # writes the site to site/dist

The code is in site/src. marina.stet has the guests and bookings, and its claims are beside its functions, as in the other files of rules. The claims about the whole page are in app.stet and logbook.stet. A view draws what showing.stet gives it, and sends each command to office.stet. That saves it through logbook.stet, or has refusals.stet say why not. The page tests' helpers are in site/src/helpers.

### Stet's parts

The page uses the starter's look, extra/data_table with its grid, extra/undo, icons, and the dialog, toasts, tooltips and shortcuts widgets. It leaves these:

- **The combobox and menus.** A berth is picked from twenty lines of plain text, which suits the browser's own select.
- **Panes.** The slip is only as tall as its fields, so there's nothing to resize.
- **Tabs.** The bookings sit beside the notices, so that the table stays in view with them.
- **The grid's own editor and reader, for dates alone,** since they don't know "tomorrow", and read `4/3` by the browser's language.
- **The grid's own dragging, and its scrolling to a pressed cell,** since together they select cells that the pointer never went to. site/src/table_presses.stet takes their place.
