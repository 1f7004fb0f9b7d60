# Notes

## Rules that must always hold
1. Every counted date is what my rule and my holidays give from its trigger's date, and is never left over from before a change. A trigger's date is its own, or the day that it was done if I chose to count from that.
2. A counted deadline never falls on a closed day. It rolls the way that its own rule says, and no further than it has to.
3. A date fixed by a judge stays put until I change that order myself.
4. A trigger with no date leaves its dependents visibly undated, unless they were fixed by order or count from the day that it was done. No date is ever guessed.
5. A change notice lists every date that changed and no false ones, with the newly earlier ones that aren't done first.
6. The day-by-day explanation skips no day, and ends on the date that the outline shows.
7. Nothing I entered is lost: a move keeps every deadline, and a change that I see on the screen is already saved.
8. Printing never replaces a file that holds other text.
9. When a change closes the day of an event or an order, that date stays put, and its notice lists it once.
10. Every deadline that isn't done is on the Due list exactly once, in the right section, with the outline's date.
11. A deadline is done only if I marked that very deadline, and its mark stays until I change it.
12. A copy of an event has each of the original's deadlines exactly once, nested and listed in the same way.
13. Copying changes nothing that was already in the docket.
14. A deadline has only a rule that I picked, and a date that I type in its form is saved or refused, never dropped.
15. No message tells me what's due by yesterday's date.
16. A new entry is never taken for one that I removed.

## Other rules
- An event is always at the top of the outline, and can't be moved. A deadline needs a rule, an order or both.
- A deadline's list of rules begins with "No rule, only an order". A new deadline's form starts on that, however many rules there are, and a saved one's starts on its own rule.
- Text that's typed or pasted at a deadline's list of rules goes on the end of "Fixed by order", which takes the focus. In the `f` form, text at the choice goes to "Done on" in the same way.
- Deadlines under one parent are listed in the order that they were first entered, even after a move.
- A deadline counts from its parent's final date, after any roll or order. If the parent's dependents count from the day done, that day is the trigger's date for counts, cautions and held orders, whatever becomes of the parent's due date. Their explanation starts at that day, and says that it's the day done.
- Any deadline can be marked done, even an undated one, and an event can't. The day done can't be after today. It may be a closed day, and never rolls. The form starts with the day that's recorded, or else today, and a blank reopens the deadline as if it had never been marked.
- Saving a blank for a deadline that isn't done says that it was left open, and can be undone like an edit that changes nothing.
- A done deadline keeps its due date. Its Counted column reads `DONE` and the day done, or `DONE LATE` while that day is after its due date. If its dependents count from the day done, that's said beneath the outline.
- A count of 0 is the trigger's own day, which rolls if it's closed.
- Events and ordered dates never roll. One that's on a closed day is marked `!`, as is a deadline that isn't on the side of its trigger that its rule intends.
- A new docket is closed on Saturdays and Sundays. At least one day of the week has to be open.
- A holiday is one date, and doesn't repeat. Entering its date again renames it. A count that touches a year with no holidays says so.
- Dates are typed as 2027-03-01, and "today" is the computer's local date.
- A change is refused whole if it would hang a branch under itself, remove a rule that's in use, put a date outside the years 0 to 9999, or can't be saved.
- A save that fails leaves docket.json as it was. If the disk fails again while that's being checked or put right, the clerk is told that the change may or may not be saved, and to restart.
- Adding an entry or copying an event issues no notice, and nor does a change that puts nothing in any of a notice's sections.
- The message for a new deadline, counted or ordered, begins `! This is already past.` or `! This is today.` if that's so. An event or an undated deadline gets no such warning.
- Only an event can be copied. The copy's name and date start blank, and are refused as any new event's are. It's added at the end of the outline and selected, as one change. Its deadlines count as entered then, in the outline's order.
- A copy is never done, and its dependents count from its due date.
- The copy of an ordered deadline is counted by its rule. If it has no rule, it keeps the ordered date, even under an undated event.
- A copy's message is like `Copied "Served" as "Lee served".` Before it, after a single `!`, come `1 overdue, 0 due today.` if any new deadline is either, and then `2 still fixed by order.` if any kept an ordered date. Each counts only the new deadlines.
- The outline's help has `c copy` on an event, in the place of a deadline's `m move`.
- A notice's sections are: newly earlier, now on a closed day, newly dated, added (by an undo), now undated, now later, removed, held by order (an ordered date whose trigger is now another entry, or has moved, gained or lost its date), and already done. Each has its soonest date first, and warns of a deadline that's today or past and isn't done.
- "Already done" has each done deadline that would be in another section, unless it's removed or put back. It keeps its usual lines, and the undated ones come last, in the order of the dates that they lost. A mark itself is never listed. A listed deadline whose date is before its day done is warned of with `! This was done late.`
- "Now on a closed day" has each event and ordered deadline that keeps its date while that day goes from open to closed, by a holiday, a day of the week or an undo. One that's also held by order is listed only here.
- Notices are numbered, and kept for good. An undo issues its own, and withdraws none.
- A notice is printed to the first of notice-N.txt, notice-N-2.txt, notice-N-3.txt and so on that is free or already holds exactly its text, and the screen names that file. A name that's taken by a folder, or by a file that may not be read, is passed over.
- In a printed notice or Due list, a tab in any name is one space, and direction marks such as U+200E are left out. Any other control character is printed as U+FFFD, so that a name can't send commands to a terminal. Saved names don't change.
- The Due page lists each deadline that isn't done and each event that isn't past, under OVERDUE, TODAY, NEXT 14 DAYS (up to and including the fourteenth day after today), LATER and UNDATED. An empty section is left out, and an empty list says "Nothing is due." Rows are in date order, with ties and undated rows in the outline's order. The page follows every change, and the date as it turns.
- A row of the Due page has its date, the outline's `!`, and its name as a notice gives it. The selected row's whole name and cautions are beneath the list, and can be scrolled after Tab if they don't fit.
- The Due page's selection stays on its entry as rows come, go and move, even at an undo. When that entry leaves, the next one that was below it is selected, or else the last row.
- The Due list is printed with today's date and each row's cautions, even if it's empty. Its file is named for today, as in due-2027-01-07.txt, and a name that's taken is handled as for a notice.
- If a deadline is overdue or due today at the start, the message is like `! 2 overdue, 0 due today. Press 5.` Events and done deadlines aren't counted.
- When the date turns, a message that speaks of what's past, overdue or due today gives way, whole, to the one that a start would show, if any. Any other stays, such as a copy's that only counts kept orders, and a blank line stays blank. A notice keeps the words of the day that it was issued.
- When the outline cuts the selected row's name, it's shown whole beneath, along with the row's cautions and rule. That holds for names of up to 150 characters at 80 by 24, unless a row's name, its trigger's and its rule's or holiday's are all near that length in double-width characters. The selected target of a move is shown whole too.
- In a notice or a preview on the screen, the later lines of a long name or warning start in the column of names. A printed notice isn't wrapped.
- Undo goes back through the last 100 changes of this run.
- Ctrl-C, SIGTERM, SIGINT and SIGHUP put the terminal back and print this run's notices, as quitting does. A form that's half typed is dropped.
- One window at a time may have a docket open. If something else rewrites docket.json meanwhile, nothing more is saved until a restart. A damaged file is reported and left alone.
