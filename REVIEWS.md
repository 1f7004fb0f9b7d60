# Reviews

## 2027-01-07, at e354cce
One small bug, in which row is selected. No wrong date, lost data or panic was found.

The examples start from the docket in TICKET.md's cases, on Thu 2027-01-07.

### Tried
All of it was on the built program, in a terminal.
- 200 runs of up to 80 random changes, with copies, moves, marks, undos and restarts. The saved file, each notice's entries and the printed Due list matched a separate model in Python.
- 120 runs of 600 random keys, resizing between 1 by 1 and 200 by 60.
- Long, double-width and pasted names, names at the edge of their column, 14 rules, and odd dates and shifts.
- A docket.json that's empty, cut short, doubled, linked, or replaced or removed while open. A second window through a link. Printing onto links, a pipe and a folder. Several time zones.
- 20,000 entries as 2,000 matters, as one chain, and under one event with 10,000 old notices. The slowest single change took 4 s, to undo a copy of the chain.

### Bugs
1. **The Due page's selection jumps to an unrelated new entry.** It changes no data, and the selection is visible.
   - Input: press `5` and select Transcript. Press `1`, and remove Transcript with `x`, `y`, Enter. Add the event Trial on 2027-01-08, and press `5`.
   - Right answer: Errata is selected. NOTES.md says that when the selected entry leaves, "the next one that was below it is selected". It is, if Trial isn't added.
   - What it did: it selected Trial, near the top of the list. If Served is copied instead of adding Trial, it selects the new event.

### For the owner to decide
Each was seen, and none is plainly against the spec or the notes. The likeliest to hurt is first.
1. **Should an order start with no rule?** A new deadline's form starts with the first rule chosen. Under Hearing, press `a`, type `Exhibits`, Tab, Tab, `2027-02-19`, Enter. The outline says only FIXED BY ORDER, but it has the rule Response too. Copy Hearing to 2027-03-04, and the new Exhibits is counted to Mon 2027-03-15, by a rule that the clerk never picked. The message doesn't mention it, since only the orders that were kept are counted there.
2. **Should an open window say when docket.json is replaced?** It only does so at the next change. Replace the file with one where Served is on 2026-12-21, so that Opposition is overdue, and press `5` and `p`. The screen and the printout still have the old dates, with no warning. A restart shows the overdue deadline, but no notice says that any date became earlier, as README.md warns.
3. **Should a copy keep "dependents count from the day done"?** This is part of the open question in NOTES.md. Mark Opposition done on 2027-01-04, counting from that day, and Reply is due on the 14th. In a copy with the same date, Reply is due on the 18th, and nothing says that the choice was dropped.
4. **Should the warning about holidays name every year?** It names only the first. With no holidays entered, Opposition is due in 2027 but says only `No holidays are entered for 2026.` A single holiday also silences its whole year: with just New Year's Day entered, a deadline on Presidents' Day, 2027-02-15, has no warning.
5. **Should reopening an overdue deadline warn?** Adding or copying one does. Set Served to 2026-12-01, mark Opposition done, and reopen it. The message is only `Reopened "Opposition".` Undoing the mark gives no warning either.
6. **Should a removal be recoverable after a restart?** Remove Served, quit and start again, and there's nothing to undo. The notice keeps the names and dates, but not the rules or the nesting.
