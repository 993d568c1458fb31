# Reviews

Of the bugs below, only 5 is still there. The owner has answered all eleven questions: the page stays as it is. README.md gives each of those, and bug 5, under Limits.

## January 8, 2027, at e8418db

I drove the built page in Chromium, at laptop and phone sizes. Each case below starts from the sample marina, first opened on Monday, March 1, 2027.

These held up: exact fits and a centimeter over, in meters and feet; leaving as the holder returns; double clicks, triple clicks, double taps and a held Enter on Check out and One more night; double clicks on Check in and Cancel; sorting, search, and pasting into groups; copying the whole table and pasting it back; quotes, markup and blank-looking names; two tabs with Undo; Reset and Undo; a killed browser; and 2,499 bookings, where no step took much over a second.

### Bugs, worst first

**1. Going straight from one open cell to another can edit the wrong berth.**

- Input: in a 1366 by 768 window, double-click B3's Returns and replace it with `Wed`. Without pressing Enter, double-click B2's Returns, enter `Mar 20` and press Enter.
- Right: B2's holder returns on March 20, since that's the cell that was double-clicked.
- Seen: the editor opens on **B1**, and the message is "Changed the holder's return at B1." B2 keeps March 5. B1's holder is at home, but it now reads "Free 19 nights", and is offered as the snuggest berth for a boat of 10 by 3.5 m, draft 1.5 m, for 10 nights. With `Mar 9` for `Wed`, which raises no notice, the editor opens on B2.

It also happens in these cases, each with the first cell left open:

| First cell | Then | Seen |
|-|-|-|
| On March 3, A3's Leaves, `Mar 5` | Double-click A5's Returns | A6's opens |
| Sorted by Returns, B4's Returns, `Mar 30` | Click B2's Returns once, and type `Mar 20` | C1's is changed |
| During Tern's call in bug 3, B6's Returns, `tomorrow` | Click C1's Returns once, and type `Mar 20` | C6's is changed |
| The same | Double-click C1's "Fits" | Tern is placed in C6 |

**2. A span of two days is read as a date years away.**

- Input: a holder says that she'll be back on the 27th or 28th. Type `27/28 March` in B3's Returns. Then set Kittiwake's Leaves to `Apr 10`.
- Right: the first is refused, as `Mar 26 or 27` and `4/3` are. README.md allows a two-digit year after the day, but nobody writes March 27, 2028 that way, and the mistake gives away nights on which the holder is home.
- Seen: the return is saved as **March 27, 2028**, with the usual "Changed the holder's return at B3." Kittiwake's stay is then accepted, two weeks past her return, with no flag. Only the year in the cell gives it away. Typing `Mar 28-30` gives March 28, 2030, and `Mar 9-12` gives March 9, 2012. Pasting `28-30 Mar` in B6's Returns makes it "Free 1,123 nights".

**3. "Place in B6" can place the boat in another berth.**

- Input: take a call from Tern, 11 by 3.7 m, draft 1.9 m, for 3 nights. Type `0.2` in Depth margin, and without pressing Enter, click **Place in B6**.
- Right: Tern goes in B6, which still suits her, or else isn't placed. B6 is the berth that the dockmaster chose, and has read out on the radio.
- Seen: "Placed Tern in **B5** for 3 nights." With B6's Returns left open at `tomorrow` in place of the margin, the same click places her in C1, where it should be refused.

**4. One more night for all can lengthen the stay of a guest who had no notice.**

- Input: just before midnight on March 5, the notices are Dabchick's and Petrel's. Open C1's Depth and type `2.9`. Just after midnight, while the page still shows March 5, click One more night for all.
- Right: only those two get the night. The ticket says "the guests on those notices", and README.md that "a notice that's raised by the press itself, as it saves an open cell, isn't included."
- Seen: "Dabchick, **Kittiwake** and Petrel now leave tomorrow." The same happens on March 3 if B3's Leaves is left open at `today`, and the button is held down for 1.2 seconds.

**5. After a Reset, a tab that's out of date can check out a different guest.**

- Input: rename Petrel to Fulmar on her card. Reset in another tab. Before the first tab has heard of that, click Check out on Fulmar's notice. (I set this up with the tests' `behind_its_back`.)
- Right: nothing changes, and the page says that the guest has gone. README.md says that such a tab can't mistake one guest for another, "even after Undo or Reset".
- Seen: "Checked **Petrel** out of Q2." It only touches the sample's four guests, so it matters little.

### For the owner to decide

These follow README.md, or it says nothing of them, but each could hurt.

- **Should there be a backup?** After Reset and a reload, the marina and its bookings are gone for good. A save that's cut short shows the sample with a warning, and the first change takes the warning away. The damaged text is kept in the browser, but the page has no way to get at it.
- **Should a date with no year that's far ahead ask first when it's typed?** On March 1, `Jan 29` in Returns is taken as January 29, 2028, which opens the berth for 11 months. Pasted, such a date is refused.
- **Should replacing holders' names ask first?** Three dates pasted one column too far left replaced three holders' names, with only "Changed 3 cells." After a reload, Undo can't bring them back.
- **Should a margin that can't be read say so?** `0,5`, `0.505` and `6` each go back to 0.30 with no message, though the slip takes `0,5`. Berths are then offered by the old margin.
- **Is a holder whose date is cleared home since today?** On March 6, Kittiwake's leaving day, `today` in B3's Returns leaves her due out. Clearing the cell, as the hint advises for a holder at home, says that she must move.
- **Does a clock that's put back need a warning?** I placed a guest on March 3 in a berth whose booking had ended that day, and set the date back to March 2. Both boats then held that night with no flag, though Check in was refused.

## January 8, 2027, again, at d07356b

I drove the built page in Chromium, where the review above hadn't looked. The code hasn't changed, so its five bugs are still open, and the numbers here follow on. Each case starts from the sample marina on Monday, March 1, 2027.

These held up: sizes typed in the table in English, German and French; filters, with odd dock names and during a call; correcting a boat on its card after choosing a berth; a cell left open while another tab replaces its guest or date; a tab that's frozen or brought back by Back; full storage; a browser killed on its first visit; Ctrl+Z in a field or a dialog; a double click or a held Enter as the question opens; control characters and very long names; and New Year and February 29.

### Bugs, worst first

**6. Once the table is scrolled, a click on its top row goes to other berths.**

- Input: in a 1366 by 768 window, scroll the table until B3 is the top row, and shows in full. Click B3's Returns a little above its middle, with an ordinary press of a tenth of a second and the mouse still. Type `Mar 4` and press Enter.
- Right: B3's holder returns on March 4, and Kittiwake is flagged, since that's the one cell that was clicked.
- Seen: the table scrolls up during the press, and selects every Returns from B3 to A2. The message is "Changed the holder's return at **A2**." B3 keeps March 11, and Kittiwake has no flag.

A longer press goes further, but even an instant one reached B2. It happens in the upper half of a whole top row, and on one that's cut off by the heading. The toolchain's `pointer_down` shows it too. These also went wrong:

| On the top row | Seen |
|-|-|
| The same click, then paste `Mar 20` | "Changed 8 cells." B1's holder is at home, but B1 is now the snuggest for a boat of 10 by 3.5 m, draft 1.5 m, for 10 nights |
| Click B3's Returns, then press Delete | Five holders' dates are cleared, with no question |
| Scroll to the end, click B6's Returns, and type `Mar 20` | A6's is changed |
| In a call from Tern, 7.5 by 2.7 m, draft 1.1 m, for 2 nights, double-click B2's **Place** | "Placed Tern in **A2**". A single click places nobody |

It also happens sideways. In a window 700 wide that's scrolled to the right, a click on Holder beside the pinned column selects several columns.

**7. On a touch screen, tapping another cell throws away what was just typed.**

- Input: on a phone or a tablet, tap B3's Returns twice and replace it with `Mar 3`. Tap B2's Returns.
- Right: March 3 is saved, and Kittiwake is flagged. The date is a good one, and it's kept after the same steps with a mouse, or after a tap outside the table.
- Seen: B3 goes back to March 11, with no flag and no message of the usual kind. A line under the table says "“2027-03-03” wasn't kept." At 390 by 800 that line was all but off the screen, and the next tap took it away. Depth, Holder and Guest lose their edits too.

**8. During a call, a double click on another button can place the visitor.**

- Input: in a 1024 by 768 window, check Petrel out and set B3's Returns to `Mar 3`. Take a call from Tern, 11 by 3.7 m, draft 1.9 m, for 3 nights. Double-click **B6** on Kittiwake's notice.
- Right: Kittiwake moves, and nothing else happens. Nobody asked to place Tern, and README.md says that a double click acts once.
- Seen: "Moved Kittiwake from B3 to B6", and also "**Placed Tern in C1** for 3 nights." The slip is cleared.

After the same steps at 390 by 800, a double tap on **End the stay** places Tern in B6. At 1024 by 768, a double click on a card's **Check out now** does it too, if a suitable berth's "Fits" lies behind the button. I didn't see it at 1366 by 768.

### For the owner to decide

- **Should a paste that swaps berths' names ask first?** I copied Berth to Returns for B1 to B6, sorted those rows by Holder, and pasted them back. Each berth took another's name and details, while the guests stayed in their rows. Kittiwake was then listed in B5, after only "Changed 36 cells. Kittiwake must move." README.md says that a paste never moves a guest.
- **Should Tab stop when its row leaves the table?** With Dock filtered to Inner, I typed `Middle` in A2's Dock, then Tab, `9` and Enter. That changed A3's length.
- **Should switching tabs save a half-typed date?** Leaving after `Mar 2`, on the way to `Mar 20`, saves March 2. The message may have gone by the time that he's back.
- **Should a new holder inherit the last one's return date?** Typing another name over Owen Pascoe leaves A6 "Free 23 nights".
- **Should a very early check-in ask first?** One click on Check in, which is beside Change, made a two-night booking for August 1 into a stay from March 1 to August 3.
