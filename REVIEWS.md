# Reviews

Nothing below is open. The three bugs are fixed, and the owner has closed every question:
- The first question of each review was a fault, and is fixed. A new deadline starts with no rule, and a date that's typed at the list of rules is its order.
- A copy is never done, and its dependents count from its due date.
- The rest change nothing for now. README.md's limits mention a replaced docket, the end of undo, the warning about holidays and Ctrl-Z.

## 2027-01-07, at e354cce
One small bug, in which row is selected. No wrong date, lost data or panic was found.

The examples start from the docket in TICKET.md's cases, on Thu 2027-01-07.

### Tried
All of it was on the built program, in a terminal.
- 200 runs of up to 80 random changes, with copies, moves, marks, undos and restarts. The saved file, each notice's entries and the printed Due list matched a separate model in Python.
- 120 runs of 600 random keys, resizing between 1 by 1 and 200 by 60.
- Long, double-width and pasted names, names at the edge of their column, 14 rules, and odd dates and shifts.
- A docket.json that's empty, cut short, doubled, linked, or replaced or removed while open. A second window through a link. Printing onto links, a pipe and a folder. Several time zones.
- 20,000 entries as 2,000 matters, as one chain, and under one event with 10,000 old notices. The slowest single change took 4 s, to undo a copy of the chain.

### Bugs
1. **The Due page's selection jumps to an unrelated new entry.** It changes no data, and the selection is visible.
   - Input: press `5` and select Transcript. Press `1`, and remove Transcript with `x`, `y`, Enter. Add the event Trial on 2027-01-08, and press `5`.
   - Right answer: Errata is selected. NOTES.md says that when the selected entry leaves, "the next one that was below it is selected". It is, if Trial isn't added.
   - What it did: it selected Trial, near the top of the list. If Served is copied instead of adding Trial, it selects the new event.

### For the owner to decide
Each was seen, and none is plainly against the spec or the notes. The likeliest to hurt is first.
1. **Should an order start with no rule?** A new deadline's form starts with the first rule chosen. Under Hearing, press `a`, type `Exhibits`, Tab, Tab, `2027-02-19`, Enter. The outline says only FIXED BY ORDER, but it has the rule Response too. Copy Hearing to 2027-03-04, and the new Exhibits is counted to Mon 2027-03-15, by a rule that the clerk never picked. The message doesn't mention it, since only the orders that were kept are counted there.
2. **Should an open window say when docket.json is replaced?** It only does so at the next change. Replace the file with one where Served is on 2026-12-21, so that Opposition is overdue, and press `5` and `p`. The screen and the printout still have the old dates, with no warning. A restart shows the overdue deadline, but no notice says that any date became earlier, as README.md warns.
3. **Should a copy keep "dependents count from the day done"?** This is part of the open question in NOTES.md. Mark Opposition done on 2027-01-04, counting from that day, and Reply is due on the 14th. In a copy with the same date, Reply is due on the 18th, and nothing says that the choice was dropped.
4. **Should the warning about holidays name every year?** It names only the first. With no holidays entered, Opposition is due in 2027 but says only `No holidays are entered for 2026.` A single holiday also silences its whole year: with just New Year's Day entered, a deadline on Presidents' Day, 2027-02-15, has no warning.
5. **Should reopening an overdue deadline warn?** Adding or copying one does. Set Served to 2026-12-01, mark Opposition done, and reopen it. The message is only `Reopened "Opposition".` Undoing the mark gives no warning either.
6. **Should a removal be recoverable after a restart?** Remove Served, quit and start again, and there's nothing to undo. The notice keeps the names and dates, but not the rules or the nesting.

## 2027-01-07, second review, at 4376412
Two small bugs, both in what's shown or printed. No miscounted date, lost data or panic was found.

The code is as it was at the review above, so its bug and its questions stand. The examples start from the same docket and day.

### Tried
All of it was on the built program, in tmux at 80 by 24.
- Midnight passing on the outline, on the Due page and with a form open.
- Arrows in forms, keys typed ahead, a paste outside a form, and `NO_COLOR`. Ctrl-Z and `fg`, SIGQUIT, and closing the terminal.
- Paging through a long notice, a removal's preview and the Due list, with long names. No entry was skipped.
- Names with tabs, direction marks, invalid bytes or a notice's own words, through a notice, a printout and a restart. Text that only looks like a date or a shift.
- Odd folder arguments, and piping the program into itself. The folder renamed while open, and then restored under a second window. A limit on file size. A docket.json that's hard-linked, private, or edited by hand but valid.
- 20,000 entries with 300 holidays and a rule of 120 working days, changed until notices made docket.json about 70 MB. The changes that were timed took up to 0.3 s, and memory peaked at about 540 MB. 100 presses of Down in a move took 1.2 s.

### Bugs
1. **After midnight, the start's message still says that nothing is overdue.** It goes at the next key, and the Due page is right.
   - Input: start the program on Thu 2027-01-07, press nothing, and look at it on Friday. To see it sooner, set `TZ` to an offset whose midnight is seconds away.
   - Right answer: `! 1 overdue, 0 due today. Press 5.`, or no message. Opposition was due on Thursday, and README.md says that the screen follows the date in a window that's been left open.
   - What it did: it showed `! 0 overdue, 1 due today. Press 5.` under `Today is Fri 2027-01-08`.
2. **A pasted name that looks right on the screen is garbled in print.** The saved name is intact.
   - Input: press `e`, and paste `Lee v. Ames`, a tab and `27-cv-412`, as two cells of a spreadsheet would give. Date it 2027-02-01, save it, and press `5` and `p`.
   - Right answer: `Lee v. Ames 27-cv-412`, with some blank space between them, since the form accepted the name and the screen shows it that way.
   - What it did: it printed `Lee v. Ames�27-cv-412`. Printed notices do the same. So do the direction marks U+200E and U+200F, which can't be seen on the screen at all.

### For the owner to decide
Each was seen, and none is plainly against the spec or the notes. The likeliest to hurt is first.
1. **Should the deadline form drop a date that's typed at its list of rules?** An event is entered as name, Tab, date, Enter. Do the same for an order: under Hearing, press `a`, type `Exhibits`, Tab, `2027-02-19`, Enter. The date is ignored, Exhibits is counted by Response to Mon 2027-02-01, and the message is only `Added "Exhibits".` With Down, Down in place of Tab, it's counted by Lead to Thu 2027-01-14, since the arrows enter that list and then change the rule.
2. **Should a move's notice name the matter that the deadline left?** Copy Served as "Lee served" on 2027-02-03, and move the first Reply under Lee's Opposition. The notice says `Moved "Reply" under "Opposition".`, and lists `Reply (Lee served)` as 38 days later. That reads as if Lee's own Reply had moved, and nothing says that Served lost its Reply. The Due list then has two identical rows. Copying makes such shared names usual.
3. **Should a shift need the space that README.md shows?** A trial from March 1 to 5, typed as `2027-03-01-05`, is read as five days before March 1, and saved as Wed 2027-02-24. The form does show that date before Enter.
4. **Should a new holiday be selected, as a new entry or rule is?** Add one on 2027-01-18, close its notice, and press `x` to take it off again. That removes Christmas, which is still selected, without asking. The message gives only its date. `u` brings it back.
5. **Should Ctrl-Z suspend the program?** A clerk may press it to undo. She's left at the shell, and starting again says `that docket is open in another window`, when she can see none. `fg` brings it back, but nothing tells her so.
