# Deadline Chain Outline

This is a full-screen terminal program for a docket clerk, who tracks filing dates that depend on other dates. You enter the firm's counting rules and holidays, and nest each deadline under the event or deadline that triggers it. When you move a branch or postpone a hearing, the program recounts the chain and leaves the dates that a judge has ordered where they are. It then issues a change notice, with the newly earlier deadlines first. Its Due page lists what's left to do, soonest first.

To build it, and open a docket in the folder my-docket, run these commands:

    stet build
    tmp/main my-docket

The docket is kept in that folder, which is made if it's new. Each change is saved as it's made. When you quit, the notices from that run are printed.

## Try it
This example starts from an empty docket, and moves a deadline from one event to another. Dates are always typed as year, month and day.

1. Press `2` and `a` to add a rule. Type `Response`, Tab, `10`, Enter.
2. Press `1` and `e` to add an event. Type `Hearing`, Tab, `2027-06-03`, Enter.
3. Press `a` to hang a deadline under it. Type `Reply`, Tab, Down to pick Response, Enter.
4. Press `w` to see why it's due on Monday the 14th, and then Enter.
5. Press `e` and type `Service`, Tab, `2027-05-03`, Enter.
6. Press Up to select Reply, `m` to pick it up, Down twice to reach Service, and Enter.

You get this notice, under a title with its number and today's date. Press `p` to print it to my-docket/notice-1.txt.

    Moved "Reply" under "Service".

    NEWLY EARLIER
      Thu 2027-05-13  Reply (Service)
                      was Mon 2027-06-14, so 32 days earlier
                      ! No holidays are entered for 2027.

From May 13, 2027 on, it also warns that the new date is today or past. If notice-1.txt already holds other text, it's left alone, and the notice goes to notice-1-2.txt, notice-1-3.txt and so on.

Press Enter to close the notice, and `5` to see what's due. `f` marks the selected deadline done, and lets you count its dependents from the day done instead of its due date. If anything is overdue or due today, the program says so when it starts.

To enter a date that a judge has fixed, press `a` and type its name, Tab, the date and Enter, as for an event. It has no rule unless you pick one with the arrows.

To reuse a chain, press `1`, select its event, and press `c`. Give the new event a name, and a date if you know it, and each deadline is copied under it. The copies aren't done, and one whose original was ordered is counted by its rule. If it has no rule it keeps the ordered date, and the message says how many did.

## Keys
| Page | Key | What it does |
|-|-|-|
| Any | `1` to `5`, `u`, `q` | Go to a page, undo, quit |
| 1 Outline | `e`, `a`, Enter | Add an event, add a deadline under this row, edit this row |
| | `c` | Copy this event, with all its deadlines, under a new name and date |
| | `d` | Set an event's date, or fix a deadline by order. Type ` +14` after a date to postpone it. A blank undates the event, or lifts the order |
| | `f` | Mark this deadline done, and choose what its dependents count from. A blank day reopens it |
| | `m`, `x` | Move or remove this branch, after seeing each date that would be affected |
| | `w` | Explain this date day by day |
| 2 Rules | `a`, Enter, `x` | Add, edit or remove a rule |
| 3 Calendar | `a`, `x` | Add or remove a holiday |
| | Tab, then Space | Open or close a day of the week |
| 4 Notices | Enter, `p` | Read a past notice, or print it to a file |
| 5 Due | Enter | Go to this row in the outline |
| | `f`, `w` | Mark it done, or explain its date |
| | `p` | Print the whole list to a file named for today, such as due-2027-01-07.txt |

## Limits
- The trigger's own day is never counted. Day 1 is the day after it, or the day before it when counting back.
- A roll onto or past the trigger is obeyed, and flagged with `!`.
- Rules count only days, not months or years, and a docket has one calendar.
- Matters have no names of their own, so put the matter in its event's name.
- One holiday silences the warning about missing holidays for its whole year.
- Undo ends when you quit.
- Ctrl-Z suspends the program until you type `fg`.
- An open window doesn't notice a replaced docket.json until your next change.
- Restoring or editing docket.json issues no notice. An older copy also reuses notice numbers.
- Versions from before `f` refuse to open a docket that has a done deadline.

## What's proved
The compiler proves these rules for every docket. They're about what the program works out, and not what it draws. They don't rule out a crash, or the refusal of a fair change.

- A counted date is exactly what its rule and your holidays give from its trigger's date, and is never on a closed day. It's undated exactly when its trigger has no date to count from. Postponing a trigger never brings its deadline forward.
- No change moves an ordered date, except an edit of that very deadline. None makes a deadline done or reopens it, except marking or reopening that very one. Undo can take either back.
- A change does just what was asked, and takes effect only once its save has succeeded. A move loses nothing, and a removal takes exactly its branch. Undoing the latest change puts the docket back as it was, or else changes nothing.
- Whenever a date changes, an entry is removed, or the day of an event or an order closes, a notice is saved with that change. It lists each such entry once, in the right section, with the newly earlier dates that aren't done first. It reports no move that didn't happen.
- A deadline that isn't done gets a warning if it's added, copied or recounted onto today or a day that's past.
- A copy has each of the original's deadlines once, nested in the same way, and none is done. It changes no entry or date that was already there.
- The Due list has each deadline that isn't done and each event that isn't past, once, in date order and in the right section.
- The days that explain a count start at its trigger's date, skip none, and end on the deadline's date.
- Printing never replaces or removes a file.

## What's only tested
These are tried on examples, and many of them on generated changes and keys too.

- Tests check that each key asks for the right change, that a fair change is accepted, and that the screen shows what's saved.
- They check the words and layout of notices, warnings, explanations and printouts, that no warning is false, and that an explanation shows every day of its chain.
- They check the order of deadlines under one parent and of ties on the Due list, which row is selected, and undoing more than one change.
- They check that today is your local date, and that a window that's left open follows it past midnight.
- They check that the docket comes back after a restart, a crash, a power cut or a full disk, and that a damaged file or a second window is refused.
- They check that the terminal is put back and the notices are printed after `q`, Ctrl-C, SIGTERM, SIGINT or SIGHUP.
- They run the example above, and check dockets of 20,000 entries against dates worked out separately. A change to one of those takes about 0.2 seconds, or up to 4 if it's all one chain.

To check all of this, run `stet prove --thorough` and then `stet test --thorough --scripts`. `stet prove --list-claims` lists exactly what's proved, which includes smaller rules that are left out here.
