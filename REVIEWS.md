# Reviews

## January 8, 2027, at e8418db

I drove the built page in Chromium, at laptop and phone sizes. Each case below starts from the sample marina, first opened on Monday, March 1, 2027.

These held up: exact fits and a centimeter over, in meters and feet; leaving as the holder returns; double clicks, triple clicks, double taps and a held Enter on Check out and One more night; double clicks on Check in and Cancel; sorting, search, and pasting into groups; copying the whole table and pasting it back; quotes, markup and blank-looking names; two tabs with Undo; Reset and Undo; a killed browser; and 2,499 bookings, where no step took much over a second.

### Bugs, worst first

**1. Going straight from one open cell to another can edit the wrong berth.**

- Input: in a 1366 by 768 window, double-click B3's Returns and replace it with `Wed`. Without pressing Enter, double-click B2's Returns, enter `Mar 20` and press Enter.
- Right: B2's holder returns on March 20, since that's the cell that was double-clicked.
- Seen: the editor opens on **B1**, and the message is "Changed the holder's return at B1." B2 keeps March 5. B1's holder is at home, but it now reads "Free 19 nights", and is offered as the snuggest berth for a boat of 10 by 3.5 m, draft 1.5 m, for 10 nights. With `Mar 9` for `Wed`, which raises no notice, the editor opens on B2.

It also happens in these cases, each with the first cell left open:

| First cell | Then | Seen |
|-|-|-|
| On March 3, A3's Leaves, `Mar 5` | Double-click A5's Returns | A6's opens |
| Sorted by Returns, B4's Returns, `Mar 30` | Click B2's Returns once, and type `Mar 20` | C1's is changed |
| During Tern's call in bug 3, B6's Returns, `tomorrow` | Click C1's Returns once, and type `Mar 20` | C6's is changed |
| The same | Double-click C1's "Fits" | Tern is placed in C6 |

**2. A span of two days is read as a date years away.**

- Input: a holder says that she'll be back on the 27th or 28th. Type `27/28 March` in B3's Returns. Then set Kittiwake's Leaves to `Apr 10`.
- Right: the first is refused, as `Mar 26 or 27` and `4/3` are. README.md allows a two-digit year after the day, but nobody writes March 27, 2028 that way, and the mistake gives away nights on which the holder is home.
- Seen: the return is saved as **March 27, 2028**, with the usual "Changed the holder's return at B3." Kittiwake's stay is then accepted, two weeks past her return, with no flag. Only the year in the cell gives it away. Typing `Mar 28-30` gives March 28, 2030, and `Mar 9-12` gives March 9, 2012. Pasting `28-30 Mar` in B6's Returns makes it "Free 1,123 nights".

**3. "Place in B6" can place the boat in another berth.**

- Input: take a call from Tern, 11 by 3.7 m, draft 1.9 m, for 3 nights. Type `0.2` in Depth margin, and without pressing Enter, click **Place in B6**.
- Right: Tern goes in B6, which still suits her, or else isn't placed. B6 is the berth that the dockmaster chose, and has read out on the radio.
- Seen: "Placed Tern in **B5** for 3 nights." With B6's Returns left open at `tomorrow` in place of the margin, the same click places her in C1, where it should be refused.

**4. One more night for all can lengthen the stay of a guest who had no notice.**

- Input: just before midnight on March 5, the notices are Dabchick's and Petrel's. Open C1's Depth and type `2.9`. Just after midnight, while the page still shows March 5, click One more night for all.
- Right: only those two get the night. The ticket says "the guests on those notices", and README.md that "a notice that's raised by the press itself, as it saves an open cell, isn't included."
- Seen: "Dabchick, **Kittiwake** and Petrel now leave tomorrow." The same happens on March 3 if B3's Leaves is left open at `today`, and the button is held down for 1.2 seconds.

**5. After a Reset, a tab that's out of date can check out a different guest.**

- Input: rename Petrel to Fulmar on her card. Reset in another tab. Before the first tab has heard of that, click Check out on Fulmar's notice. (I set this up with the tests' `behind_its_back`.)
- Right: nothing changes, and the page says that the guest has gone. README.md says that such a tab can't mistake one guest for another, "even after Undo or Reset".
- Seen: "Checked **Petrel** out of Q2." It only touches the sample's four guests, so it matters little.

### For the owner to decide

These follow README.md, or it says nothing of them, but each could hurt.

- **Should there be a backup?** After Reset and a reload, the marina and its bookings are gone for good. A save that's cut short shows the sample with a warning, and the first change takes the warning away. The damaged text is kept in the browser, but the page has no way to get at it.
- **Should a date with no year that's far ahead ask first when it's typed?** On March 1, `Jan 29` in Returns is taken as January 29, 2028, which opens the berth for 11 months. Pasted, such a date is refused.
- **Should replacing holders' names ask first?** Three dates pasted one column too far left replaced three holders' names, with only "Changed 3 cells." After a reload, Undo can't bring them back.
- **Should a margin that can't be read say so?** `0,5`, `0.505` and `6` each go back to 0.30 with no message, though the slip takes `0,5`. Berths are then offered by the old margin.
- **Is a holder whose date is cleared home since today?** On March 6, Kittiwake's leaving day, `today` in B3's Returns leaves her due out. Clearing the cell, as the hint advises for a holder at home, says that she must move.
- **Does a clock that's put back need a warning?** I placed a guest on March 3 in a berth whose booking had ended that day, and set the date back to March 2. Both boats then held that night with no flag, though Check in was refused.
