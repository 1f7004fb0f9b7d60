# Notes

## Rules that must always hold
1. Every counted date is what my rule and my holidays give from its trigger's date, and is never left over from before a change. A trigger's date is its own, or the day that it was done if I chose to count from that.
2. A counted deadline never falls on a closed day. It rolls the way that its own rule says, and no further than it has to.
3. A date fixed by a judge stays put until I change that order myself.
4. A trigger with no date leaves its dependents visibly undated, unless they were fixed by order or count from the day that it was done. No date is ever guessed.
5. A change notice lists every date that changed and no false ones, with the newly earlier ones that aren't done first.
6. The day-by-day explanation skips no day, and ends on the date that the outline shows.
7. Nothing I entered is lost: a move keeps every deadline, and a change that I see on the screen is already saved.
8. Printing never replaces a file that holds other text.
9. When a change closes the day of an event or an order, that date stays put, and its notice lists it once.
10. Every deadline that isn't done is on the Due list exactly once, in the right section, with the outline's date.
11. A deadline is done only if I marked that very deadline, and its mark stays until I change it.
12. A copy of an event has each of the original's deadlines exactly once, nested and listed in the same way.
13. Copying changes nothing that was already in the docket.
14. A deadline has only a rule that I picked, and a date that I type in its form is saved or refused, never dropped.
15. No message tells me what's due by yesterday's date.
16. A new entry is never taken for one that I removed.

## Other rules
- **The outline.** An event is always at the top, and can't be moved. Deadlines under one parent are listed in the order that they were first entered, even after a move. The help has `c copy` on an event, in the place of a deadline's `m move`.
- **Counting.** A deadline needs a rule, an order or both. It counts from its parent's final date, after any roll or order. A count of 0 is the trigger's own day, which rolls if it's closed. "Today" is the computer's local date.
- **Closed days.** A new docket is closed on Saturdays and Sundays. A holiday is one date that doesn't repeat, and entering that date again renames it. Events and ordered dates never roll.
- **Cautions.** A date on a closed day is marked `!`, as is a deadline that isn't on the side of its trigger that its rule intends. A count that touches a year with no holidays says so.
- **Forms.** A deadline's list of rules begins with "No rule, only an order", where a new deadline's form starts. A saved one's starts on its own rule. Text that's typed or pasted at that list, or at the `f` form's choice, goes on the end of the date field, which takes the focus.
- **Refusals.** A change is refused whole if it would hang a branch under itself, remove a rule that's in use, close every day of the week or put a date outside the years 0 to 9999, or if it can't be saved.
- **Marking done.** Any deadline can be marked done, even an undated one, and an event can't. The day done may be a closed day, but can't be after today. The form starts with the day that's recorded, or else today. A blank reopens the deadline as if it had never been marked, or says that it was left open. A done deadline keeps its due date, and its Counted column reads `DONE` and the day done, or `DONE LATE` while that day is after the due date.
- **Counting from the day done.** That day is then the trigger's date for counts, cautions and held orders, whatever becomes of its due date. The choice is shown beneath the outline, and a dependent's explanation starts at that day and says that it's the day done.
- **Copies.** Only an event can be copied. The copy's name and date start blank, and are refused as any new event's are. It's added at the end of the outline and selected, as one change, and its deadlines count as entered then, in the outline's order. Their dependents count from their due dates. An order with no rule keeps its date even under an undated event.
- **Warnings about what's added.** A new deadline's message begins `! This is already past.` or `! This is today.` if that's so. A copy's is like `! 1 overdue, 0 due today. 2 still fixed by order. Copied "Hearing" as "Lee".` Each of those two warnings counts only the new deadlines, and is left out if there are none.
- **The start, and midnight.** The message at the start is like `! 2 overdue, 0 due today. Press 5.`, and counts no event or done deadline. When the date turns, a message that speaks of what's past or due gives way, whole, to the one that a start would show, if any. Any other message stays, and so does a blank line.
- **Notices.** Adding an entry or copying an event issues none, and nor does a change that puts nothing in any section. Notices are numbered and kept for good, in the words of the day that they were issued.
- **A notice's sections** are: newly earlier, now on a closed day, newly dated, added (by an undo), now undated, now later, removed, held by order, and already done. Each has its soonest date first, and warns of a deadline that's today or past and isn't done.
  - "Now on a closed day" has each event and order that keeps its date while that day goes from open to closed, by a holiday, a day of the week or an undo.
  - "Held by order" has any other ordered date whose trigger is now another entry, or has moved, gained or lost its date.
  - "Already done" has each done deadline that would be in another section, unless it's removed or put back. It keeps its usual lines, and the undated ones come last, in the order of the dates that they lost. A mark itself is never listed. In any section, a date that's before its day done has `! This was done late.`
- **The Due page** lists each deadline that isn't done and each event that isn't past, under OVERDUE, TODAY, NEXT 14 DAYS (which includes the fourteenth), LATER and UNDATED. An empty section is left out, and an empty list says "Nothing is due." A row has its date, the outline's `!`, and its name as a notice gives it. Ties and undated rows are in the outline's order. The page follows every change, and the date as it turns.
- **The Due page's selection** stays on its entry as rows come, go and move, even at an undo. When that entry leaves, the next one that was below it is selected, or else the last row.
- **Long names.** A selected name that the outline cuts is shown whole beneath it, with the row's cautions and rule. That holds for names of up to 150 characters at 80 by 24, unless a row's name, its trigger's and its rule's or holiday's are all near that length in double-width characters. A move's selected target is shown whole too. The Due page always has the selected row's whole name and cautions beneath it, which scroll after Tab if they don't fit. In a notice or a preview, a long name or warning wraps in the column of names, but in print it's on one line.
- **Printing.** A notice or a Due list goes to the first of NAME.txt, NAME-2.txt and so on that's free or already holds exactly its text, and the screen names that file. A folder, or a file that may not be read, is passed over. The Due list is printed even if it's empty, and has today's date and each row's cautions. A tab in a name is printed as one space, direction marks such as U+200E are left out, and any other control character is printed as U+FFFD.
- **Undo** goes back through the last 100 changes, including any that changed nothing. It issues its own notice, and withdraws none.
- **Saving.** A save that fails leaves docket.json as it was. If the disk fails again while that's being checked or put right, the clerk is told that the change may or may not be saved, and to restart. One window at a time may have a docket open. If something else rewrites the file meanwhile, nothing more is saved until a restart. A damaged file is reported and left alone. That includes one with a repeated id, a loop, a missing parent or rule, a done event, or no open day of the week.
- **Stopping.** Ctrl-C, SIGTERM, SIGINT and SIGHUP put the terminal back and print this run's notices, as quitting does. A form that's half typed is dropped.
