# Deadline Chain Outline

A full-screen terminal program for a docket clerk. Enter the firm's counting rules and holidays, and nest each deadline under its trigger. Moving a branch or postponing a hearing recounts the chain, leaves ordered dates where they are, and issues a change notice with the newly earlier deadlines first.

    stet build
    tmp/main my-docket

The docket is kept in that folder, which is made if it's new. Each change is saved as it's made. When you quit, the notices from that run are printed.

## Try it
1. Press `2` and `a` to add a rule. Type `Response`, Tab, `10`, Enter.
2. Press `1` and `e` to add an event. Type `Hearing`, Tab, `2027-06-03`, Enter.
3. Press `a` to hang a deadline under it. Type `Reply`, Enter.
4. Press `w` to see why it's due on Monday the 14th, and then Enter.
5. Press `e` and type `Service`, Tab, `2027-05-03`, Enter.
6. Press Up to select Reply, `m` to pick it up, Down twice to reach Service, and Enter.

You get this notice, which `p` prints to my-docket/notice-1.txt:

    Moved "Reply" under "Service".

    NEWLY EARLIER
      Thu 2027-05-13  Reply (Service)
                      was Mon 2027-06-14, so 32 days earlier
                      ! No holidays are entered for 2027.

## Keys
| Page | Key | What it does |
|-|-|-|
| Any | `1` to `4`, `u`, `q` | Go to a page, undo, quit |
| 1 Outline | `e`, `a`, Enter | Add an event, add a deadline under this row, edit this row |
| | `d` | Set an event's date, or fix a deadline by order. Type ` +14` after a date to postpone it. A blank undates the event, or lifts the order |
| | `m`, `x` | Move or remove this branch, after seeing each date that would be affected |
| | `w` | Explain this date day by day |
| 2 Rules | `a`, Enter, `x` | Add, edit or remove a rule |
| 3 Calendar | `a`, `x` | Add or remove a holiday |
| | Tab, then Space | Open or close a day of the week |
| 4 Notices | Enter, `p` | Read a past notice, or print it to a file |

## What's proved
- A rule gives exactly the day that it describes. Calendar days and working days are counted from the day next to the trigger, and a closed day rolls the rule's own way to the first open one. It gives no date only if that would be outside the years 0 to 9999.
- Under any rule and holidays, a later trigger never gives an earlier deadline.
- In every docket, each deadline hangs from an event. An ordered one has its order's date. Any other has the date that its rule gives from its parent's, and is undated exactly when its parent is.
- No change moves an ordered date, except one to that very deadline. Only a removal loses an entry, and a move changes one parent and nothing else that was entered.
- The list of dates behind a notice has every entry whose date changed, with its real old and new dates, under the right heading, and with the newly earlier ones first.
- The days that explain a counted date start at its parent's date, skip none, and end on the date itself.

## What's only tested
- Which day of the week a date is, and reading and writing dates. The proofs take the calendar's word for which days are open.
- That a fair change is accepted, that a removal takes just its branch, and undo.
- The outline's order, the wording of notices and explanations, the numbering of the days, and the `!` cautions.
- The screens and forms, and that each change of date issues a notice. These are also tried with generated keys.
- Saving and loading, including crashes, power cuts, a full disk and a second window.
- Dockets of 20,000 entries, against dates worked out in Python. Recounting and saving one takes about 0.2 s, or 4 s if it's all one chain.
