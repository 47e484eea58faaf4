# Reviews

## 9 January 2027, at 222d555

### Bugs

**1. Some names that README.md says are one doctor become two, so a swap can double-book that doctor with no warning.**

On a first visit, before 13 March 2027, import this:

    Date,Start,End,Shift,Doctor
    2027-03-13,08:00,20:00,Day,Eva van 't Hof
    2027-03-16,08:00,20:00,Clinic,Eva van ‘t Hof
    2027-03-16,08:00,20:00,Ward,Bo

Offer Eva's Saturday and Bo's Tuesday, and draw an arrow each way.

- **The right answer** is one Eva, and no swap, since she's in Clinic for the very hours of Bo's shift. README.md says that "two names are one doctor when they differ only in capitals, spacing, invisible marks or the shape of an apostrophe".
- **The page** lists two Evas and accepts the swap. Her confirmation says "You now work: Ward, Tue 16 Mar 08:00 to 20:00" and "You have no other shift on this roster". The export has her in Clinic and on Ward at once. Add doctors takes both spellings too.

These pairs go the same way, though `O'Brien` and `O’Brien` are rightly one doctor:

| They differ in | One row | The other |
|-|-|-|
| the apostrophe | `Eva van 't Hof` | `Eva van ‘t Hof` (U+2018, which smart quotes give after a space) |
| the apostrophe | `Eva O'Brien` | `Eva OʼBrien` (U+02BC) or `Eva O´Brien` (U+00B4) |
| spacing | `E. Smith` | `E.Smith` |
| spacing | `Eva De Luca` | `Eva DeLuca` |
| capitals | `Eva Yılmaz` | `EVA YILMAZ` |

### For the owner to decide

None of these is counted as a bug, but each could hurt someone. Unless it says otherwise, it's 1 March 2027 at 09:00.

- **A limit that's turned on after a clearing misses the cleared shifts.** Ann works 08:00 to 20:00 on 24 to 27 February. Clear at today, and then set 48 hours in seven days. She can swap into a Day on 2 March, which makes 60, and is told that her busiest seven days "come to 12 h". README.md names this, but the clearing's question doesn't.
- **An end date under another heading is dropped without a word.** With a column named `EndDate`, a shift from Sat 13 March 08:00 to Mon 15 March 08:00 is imported as ending on the Sunday. The import doesn't say which columns it ignored.
- **Undoing an acceptance, or replacing the roster, makes no cancellation,** even after a confirmation was copied. The Undo asks nothing.
- **Redo brings back a ring whose shift has begun.** Accept a ring at 07:58 on the day of its 08:00 shift, Undo, and wait ten minutes. The page says that the shift "has already begun", but Redo accepts the ring again, unasked.
- **A corrected row is added beside the old one.** Import Bo's Day on 18 March again with a start of 09:00 for 08:00, and he has both. A row from before a trade that's been written in puts a second doctor on the post, and isn't listed first if its shift is spelled `day` for `Day`.
- **The second 01:30 can't be entered.** In New York, a shift that ends at 01:30 on 7 November 2027 and a swap into 11:30 that day are confirmed with "11 h" of rest. If it ends at the second 01:30, that's 10.

### What was tried, and held

These ran in Chromium, from tests that aren't committed.

- Clearing twice, after an edit and a rename with cancellations waiting, and at a midnight that the clocks skip (Havana).
- Replacing the roster and getting it back, changing a shift in an accepted ring, double clicks on Accept and Dismiss, Backspace and Ctrl+Z behind a dialog, bad hours of rest, and full storage.
- Exporting and importing again with quotes, commas, line breaks, formula-like names, 24:00, and the years 1 and 9999.
- 5,000 shifts with every limit on, imported, cleared, undone, reloaded and exported, in 12 s in all.
- The roster and the rest check at 1280 wide.

Outside the browser, 186 generated departments of 5 to 30 doctors, with up to 120 offers, had their proposals accepted and then the seven-day limit made stricter. None panicked or took long.

## 9 January 2027, again, at 8dbfa30

This looked where the review above didn't. The code is the same, so that one's findings still stand. Everything here ran on the released site in Chromium, with mouse and keyboard events, on 9 January 2027.

### Bugs

**1. Ditto marks in pasted cells make the import drop rows, so a swap can double-book a doctor with no warning.**

On a first visit, copy these cells and paste them into Import. They were copied from a table in Chromium, which puts tabs between them and leaves each `"` as it is. No spreadsheet program was at hand to try.

| Date | Start | End | Shift | Doctor | Notes |
|-|-|-|-|-|-|
| 2027-03-13 | 08:00 | 20:00 | Day | Ann | bleep 4411 |
| 2027-03-16 | 08:00 | 20:00 | Ward | Bo | " |
| 2027-03-16 | 08:00 | 20:00 | Clinic | Ann | " |

Offer Ann's Saturday and Bo's Tuesday, and draw an arrow each way.

- **The right answer** is three shifts and no swap, or else a refusal of the sheet. README.md says that "an import reads every row whole or refuses the sheet", and that it ignores a column such as Notes.
- **The page** says "Found 2 shifts" in green, and leaves out Ann's Clinic. It accepts the swap, and tells her "You now work: Ward, Tue 16 Mar 08:00 to 20:00" and "You have no other shift on this roster".

Four ditto marks in a row lose two shifts. One or three are refused.

**2. Letting go of an arrow outside the canvas can draw it to a card that's out of sight.**

On the example, in a window of 1280 by 800, press Zoom in three times. Drag from the **+** of Farid Haddad's Wed 20 Jan, and let go over the side panel, at (1160, 330), as someone might who has thought better of it. The example's dates move with today's.

- **The right answer** is no arrow, since it was dropped on no card. An arrow is a doctor's agreement, and SPEC.md says that everyone "receives one they agreed to".
- **The page** saves "Farid Haddad would give Wed 20 Jan Night for Grace Kim's Mon 18 Jan Day", though none of her card is in view. All that shows on the canvas is a short line that runs off its edge. A ring through that arrow is then listed as "It works too". Accepting it tells Farid "You now work: Day, Mon 18 Jan".

**3. Undo forgets a replaced roster or cleared shifts after 200 steps, though the page promised to keep them.**

Import any roster, choose Load the example, and say yes. Click a card and hold an arrow key for 200 repeats, which is about seven seconds at a usual rate. Then press Undo until it stops.

- **The right answer** is the imported roster. The question said "Undo brings them back until you leave the page", and README.md says "Changes can be undone until you leave the page". Neither gives a limit.
- **The page** stops at the example, with Undo disabled, and the roster is gone for good.

Clearing makes the same promise, and goes the same way. After 199 steps the shifts come back, and after 200 they don't.

**4. A roster that's imported over the example keeps the example's time zone, so rest can be an hour too long.**

With the device on London time, open the example and press Tidy. Put the device on New York time and reload. Import this, leaving "Replace the current roster" ticked:

    Date,Start,End,Shift,Doctor
    2027-03-10,08:00,20:00,Day,Ann
    2027-03-13,08:00,20:00,Day,Ann
    2027-03-14,07:00,19:00,Day,Bo

Offer Ann's Wednesday and Bo's Sunday, and draw an arrow each way.

- **The right answer** is no swap. README.md counts rest "in the time zone where the roster was begun", and New York's clocks go forward that night. If Start your own roster is pressed before the import, the page does say "only 10 h of rest".
- **The page** keeps London time, which the import doesn't show. It accepts the swap, and tells Ann "Your shortest rest next to it is 11 h".

### For the owner to decide

- **After a rename, next month's import brings the old name back as a second doctor.** Rename Ann to Ann Lee, and import a Day for Ann on 1 April. Ann Lee can then swap into the Night of 31 March, with no rest between the two. The import doesn't say which doctors it adds.
- **A doctor can be asked to take a night without being told that it's one.** A sheet with no Shift column calls every shift "On call". The tick boxes and the suggestions give no hours, so a day and a night both read as in "Ask Bo to take Sat 13 Mar On call". The cards and the confirmations do give them.
- **Offer a shift lists only the 60 earliest matches, old ones too, and doesn't say that there are more.** With November to February imported, its list opens on November alone, and none of those can be traded.

### What was tried, and held

- 6,000 random clicks, drags, keys and reloads, with Undo and Delete in the middle of drags. There was no panic. After each step, the saved rings were checked separately for their arrows, shared shifts and rest.
- Double clicks on They agree and Withdraw, Escape at a question over a form, Backspace in the top bar with a card selected, and a two-digit year in the shift's form.
- Two tabs that write in and withdraw at once, or rename the same doctor. A save that's cut short is reported, and its text is kept.
- Email links with `&`, `#`, `%`, Chinese and Arabic in the names, and the Swaps and Roster screens at 390 wide.
- 116 departments of 4 to 8 doctors, with up to 120 offers. In 84 of them, 50 or 60 swaps were accepted before a limit was set, which README.md says can be slow. The slowest step took 5 s.
