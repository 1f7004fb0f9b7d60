# Deadline Chain Outline

A full-screen terminal program for a docket clerk. Enter the firm's counting rules and holidays, and nest each deadline under its trigger. Moving a branch or postponing a hearing recounts the chain, leaves ordered dates where they are, and issues a change notice with the newly earlier deadlines first. Closing the day of a hearing or an order issues one too. Mark a deadline done when it's met, and the Due page lists what's left, soonest first. Start a new matter by copying an event with its deadlines.

    stet build
    tmp/main my-docket

The docket is kept in that folder, which is made if it's new. Each change is saved as it's made. When you quit, the notices from that run are printed.

## Try it
1. Press `2` and `a` to add a rule. Type `Response`, Tab, `10`, Enter.
2. Press `1` and `e` to add an event. Type `Hearing`, Tab, `2027-06-03`, Enter.
3. Press `a` to hang a deadline under it. Type `Reply`, Tab, Down to pick Response, Enter.
4. Press `w` to see why it's due on Monday the 14th, and then Enter.
5. Press `e` and type `Service`, Tab, `2027-05-03`, Enter.
6. Press Up to select Reply, `m` to pick it up, Down twice to reach Service, and Enter.

You get this notice, which `p` prints to my-docket/notice-1.txt:

    Moved "Reply" under "Service".

    NEWLY EARLIER
      Thu 2027-05-13  Reply (Service)
                      was Mon 2027-06-14, so 32 days earlier
                      ! No holidays are entered for 2027.

If notice-1.txt already holds other text, it's left alone, and the notice goes to notice-1-2.txt, notice-1-3.txt and so on.

Press Enter to close the notice, and `5` to see what's due. `f` marks the selected deadline done, and lets you count its dependents from the day done instead of its due date. If anything is overdue or due today, the program says so when it starts.

To enter a date that a judge has fixed, press `a` and type its name, Tab, the date and Enter, as for an event. It has no rule unless you pick one with the arrows.

To reuse a chain, press `1`, select its event, and press `c`. Give the new event a name, and a date if you know it, and each deadline is copied under it. The copies aren't done, and one whose original was ordered is counted by its rule. If it has no rule it keeps the ordered date, and the message says how many did.

## Keys
| Page | Key | What it does |
|-|-|-|
| Any | `1` to `5`, `u`, `q` | Go to a page, undo, quit |
| 1 Outline | `e`, `a`, Enter | Add an event, add a deadline under this row, edit this row |
| | `c` | Copy this event, with all its deadlines, under a new name and date |
| | `d` | Set an event's date, or fix a deadline by order. Type ` +14` after a date to postpone it. A blank undates the event, or lifts the order |
| | `f` | Mark this deadline done, and choose what its dependents count from. A blank day reopens it |
| | `m`, `x` | Move or remove this branch, after seeing each date that would be affected |
| | `w` | Explain this date day by day |
| 2 Rules | `a`, Enter, `x` | Add, edit or remove a rule |
| 3 Calendar | `a`, `x` | Add or remove a holiday |
| | Tab, then Space | Open or close a day of the week |
| 4 Notices | Enter, `p` | Read a past notice, or print it to a file |
| 5 Due | Enter | Go to this row in the outline |
| | `f`, `w` | Mark it done, or explain its date |
| | `p` | Print the whole list to a file named for today, such as due-2027-01-07.txt |

## Limits
- The trigger's own day is never counted. Day 1 is the day after it, or the day before it when counting back.
- A roll onto or past the trigger is obeyed, and flagged with `!`.
- Rules count only days, not months or years, and a docket has one calendar.
- Matters have no names of their own, so put the matter in its event's name.
- One holiday silences the warning about missing holidays for its whole year.
- Undo ends when you quit.
- Ctrl-Z suspends the program until you type `fg`.
- An open window doesn't notice a replaced docket.json until your next change.
- Restoring or editing docket.json issues no notice. An older copy also reuses notice numbers.
- Versions from before `f` refuse to open a docket that has a done deadline.

## What's proved
These rules are proved of what the program works out. How it reads your keys, draws the screen and lays out its files is only tested. The proofs don't rule out a crash, or the refusal of a valid change.

**Dates**
- A rule gives exactly the day that it describes. Calendar days and working days are counted from the day next to the trigger, and a closed day rolls the rule's own way to the first open one. It gives no date only if that would be outside the years 0 to 9999.
- Under any rule and holidays, a later trigger never gives an earlier deadline.
- In every docket, each deadline hangs from an event. An ordered one has its order's date. Any other has the date that its rule gives from its trigger's, is undated exactly when its trigger is, and is never on a holiday or a closed day of the week. A trigger's date is the parent's own, or the day that the parent was done if its dependents count from that.
- Each date has the right day of the week, and a date like 2027-03-01 is read as that very day. Shifting it, as with `+14`, is only tested.
- The outline lists every entry once, after its parent, with nothing from another branch between them.

**Changes**
- A change that's accepted does just what was asked, and leaves every other entry, mark, rule, holiday and day of the week as it was. A move changes one parent, and a removal takes exactly its branch.
- No change moves an ordered date, except one to that very deadline. If an entry's form is saved as it was opened, its parent, rule and date stay the same.
- A new deadline's form starts with no rule. A deadline's form asks for just the rule that it holds, and for the date that's in "Fixed by order", unless that's blank or the form is refused. That your keys reach the form is only tested.
- Only a deadline can be done. No change makes, alters or drops a mark but marking or reopening that very deadline, or removing it. A new entry is never done, even if it's a copy of one that is.
- No form marks or reopens a deadline but its own `f` form, which refuses a day after today. If that form is saved as it was opened, a done deadline's mark stays the same.
- A change that's refused leaves the open docket and its notices as they were. Undoing the latest change puts the docket back exactly as it was, or else changes nothing. Going further back is only tested.
- A new deadline that's today or past is added with a warning. Its words, and that no other entry gets one, are only tested.
- A copy adds the new event and each of the original's deadlines exactly once, and nothing else. Each has its original's name, and hangs under the copy of its original's parent. It's counted by its original's rule, or keeps the ordered date if there's none. That the copies are in the same order as the originals, at the end of the outline, is only tested.
- A copy leaves every entry, date and mark that was there as it was, and issues no notice. It comes with a warning if a new deadline is today or past, or kept an order. The warning's words and numbers, and that there's none otherwise, are only tested.
- A copied entry can't be taken for one that was removed or undone in this run, since it never gets that one's id. For any other new entry, that's checked as it's added.
- A change takes effect only after its save has succeeded. The record that's made of an entry for saving keeps its name, parent, rule, entered date and mark. That the whole docket comes back after a restart is only tested.

**Notices**
- Every change or undo that alters a date, removes an entry, or closes the day of an event or an order is saved together with its notice, and leaves the earlier notices alone. Adding an entry alters no other date. That a notice is also issued when no date changes, but an order is held or an undo puts entries back, is only tested.
- A notice lists each entry whose date changed once, under the right heading. An event or an ordered date is listed once under NOW ON A CLOSED DAY exactly when it stayed put while its day went from open to closed. Any other ordered date is under HELD BY ORDER exactly when it stayed put while its trigger was swapped for another, moved, or gained or lost its date. Nothing else is listed but entries that were removed or put back.
- A done deadline that would be under any of those headings but REMOVED or ADDED is under ALREADY DONE instead, and nothing else is.
- A new holiday, or closing a day of the week, leaves an event or an order on that day where it is.
- The sections are in order, with the newly earlier dates that aren't done first, and each has its soonest date first. ALREADY DONE is last, and ends with its undated ones.
- An entry whose date changed is listed with its real new and old dates. A listed deadline that's today or past has a warning, unless it's done or removed.
- A done deadline's warnings start with "This was done late." if it was due before the day done. That they reach the notice is only tested.
- The step that prepares a line for print leaves no control character in it, so it can't send commands to a terminal. That each notice and Due list goes through it, and what becomes of tabs and direction marks, are only tested.
- Printing never replaces or removes a file. Only saving the docket does that.

**Explanations**
- The days that explain a counted date start at its trigger's date and skip none, and the explanation ends on the date itself. Each numbered day is that day of the count, and only a closed day is skipped or rolled off.

**The Due list**
- It has each deadline that isn't done and each event that isn't past exactly once, and nothing else. Each row has the outline's date and is in the right section, and the rows are in date order with the undated ones last.
- If a deadline that isn't done is today or past, the program has an alert to show when it starts. Its numbers, that it's shown, and that there's none otherwise are only tested.

## What's only tested
- The order of ties on the Due list, which is compared with a plain version, and the page's selection, keys, `!` and cautions. The selection is also tried with generated additions, copies, removals and undos. That it follows changes and the date, and that a long name can be read whole.
- The Counted column's `DONE` and `DONE LATE`, and that cautions go by the day done when dependents count from it.
- That a fair change or an undo is accepted, the order of siblings, and undo's limit of 100.
- The rest of a notice's words: how headings, dates and names are spelled, the number of days moved, the cause, the `!` cautions, that no warning is false, and the printed page. All but the cause are compared with a plain version, on generated changes.
- The words of an explanation, and that it shows all of those days for each link of its chain.
- A copy is compared with typing its chain in again, after generated changes.
- The screens and forms: that a key asks for the right change, that a preview matches its notice, and that what's drawn is what's saved. These are also tried with generated keys.
- That a cut name is shown whole with its cautions and rule, and that long names and warnings wrap in their column.
- Which name a notice or the Due list is printed under, and that an earlier printout survives it, even with crashes and disk faults.
- That a date typed anywhere in a deadline's forms is saved or refused, and that the walk-through above runs as shown.
- That today is the local date, and that the screen, its preview and any message about what's due follow it in a window that's been left open.
- The file as a whole, and what the disk does with it, including crashes, power cuts, a full disk and a second window. That includes that a change that's "Not saved" isn't in the file, which is tried with a fault at each step of a save.
- That the terminal is put back and the notices are printed after `q`, Ctrl-C, SIGTERM, SIGINT and SIGHUP.
- Dockets of 20,000 entries, with every section of their notices, their printed Due lists and their copies, checked against dates worked out in Python. Recounting and saving one, or printing its Due list, takes about 0.2 s, or 4 s if it's all one chain. Copying one takes about 0.1 s.

## What's checked as it runs
- A docket.json that's read in has to have no repeated id, loop, missing parent, missing rule or done event, and has to leave a day of the week open. Each change is checked for the last five too.
- A new event or deadline can't have the id of an entry that was removed or undone in this run.
- A save is refused if the file is no longer the one that was read.
