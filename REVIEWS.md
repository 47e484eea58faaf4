# Reviews

## 9 January 2027, at 222d555

### Bugs

**1. Some names that README.md says are one doctor become two, so a swap can double-book that doctor with no warning.**

On a first visit, before 13 March 2027, import this:

    Date,Start,End,Shift,Doctor
    2027-03-13,08:00,20:00,Day,Eva van 't Hof
    2027-03-16,08:00,20:00,Clinic,Eva van ‘t Hof
    2027-03-16,08:00,20:00,Ward,Bo

Offer Eva's Saturday and Bo's Tuesday, and draw an arrow each way.

- **The right answer** is one Eva, and no swap, since she's in Clinic for the very hours of Bo's shift. README.md says that "two names are one doctor when they differ only in capitals, spacing, invisible marks or the shape of an apostrophe".
- **The page** lists two Evas and accepts the swap. Her confirmation says "You now work: Ward, Tue 16 Mar 08:00 to 20:00" and "You have no other shift on this roster". The export has her in Clinic and on Ward at once. Add doctors takes both spellings too.

These pairs go the same way, though `O'Brien` and `O’Brien` are rightly one doctor:

| They differ in | One row | The other |
|-|-|-|
| the apostrophe | `Eva van 't Hof` | `Eva van ‘t Hof` (U+2018, which smart quotes give after a space) |
| the apostrophe | `Eva O'Brien` | `Eva OʼBrien` (U+02BC) or `Eva O´Brien` (U+00B4) |
| spacing | `E. Smith` | `E.Smith` |
| spacing | `Eva De Luca` | `Eva DeLuca` |
| capitals | `Eva Yılmaz` | `EVA YILMAZ` |

### For the owner to decide

None of these is counted as a bug, but each could hurt someone. Unless it says otherwise, it's 1 March 2027 at 09:00.

- **A limit that's turned on after a clearing misses the cleared shifts.** Ann works 08:00 to 20:00 on 24 to 27 February. Clear at today, and then set 48 hours in seven days. She can swap into a Day on 2 March, which makes 60, and is told that her busiest seven days "come to 12 h". README.md names this, but the clearing's question doesn't.
- **An end date under another heading is dropped without a word.** With a column named `EndDate`, a shift from Sat 13 March 08:00 to Mon 15 March 08:00 is imported as ending on the Sunday. The import doesn't say which columns it ignored.
- **Undoing an acceptance, or replacing the roster, makes no cancellation,** even after a confirmation was copied. The Undo asks nothing.
- **Redo brings back a ring whose shift has begun.** Accept a ring at 07:58 on the day of its 08:00 shift, Undo, and wait ten minutes. The page says that the shift "has already begun", but Redo accepts the ring again, unasked.
- **A corrected row is added beside the old one.** Import Bo's Day on 18 March again with a start of 09:00 for 08:00, and he has both. A row from before a trade that's been written in puts a second doctor on the post, and isn't listed first if its shift is spelled `day` for `Day`.
- **The second 01:30 can't be entered.** In New York, a shift that ends at 01:30 on 7 November 2027 and a swap into 11:30 that day are confirmed with "11 h" of rest. If it ends at the second 01:30, that's 10.

### What was tried, and held

These ran in Chromium, from tests that aren't committed.

- Clearing twice, after an edit and a rename with cancellations waiting, and at a midnight that the clocks skip (Havana).
- Replacing the roster and getting it back, changing a shift in an accepted ring, double clicks on Accept and Dismiss, Backspace and Ctrl+Z behind a dialog, bad hours of rest, and full storage.
- Exporting and importing again with quotes, commas, line breaks, formula-like names, 24:00, and the years 1 and 9999.
- 5,000 shifts with every limit on, imported, cleared, undone, reloaded and exported, in 12 s in all.
- The roster and the rest check at 1280 wide.

Outside the browser, 186 generated departments of 5 to 30 doctors, with up to 120 offers, had their proposals accepted and then the seven-day limit made stricter. None panicked or took long.
