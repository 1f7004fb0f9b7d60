# Notes

## Open questions about the spec
- Is the trigger's own day counted? Here it never is: day 1 is the day after it, or the day before it when counting back.
- May a roll carry a deadline onto or past its trigger, as "1 day before a Monday hearing, rolling later" does? Here the rule is obeyed, and the date is flagged.
- Do firms need rules in months or years? Here a rule counts calendar days or working days, the two that the spec names.
- Do all courts close on the same days? Here a docket has one calendar.

## Rules that must always hold
1. Every counted date is what my rule and my holidays give from its parent's date, and is never left over from before a change.
2. A counted deadline never falls on a closed day. It rolls the way that its own rule says, and no further than it has to.
3. A date fixed by a judge stays put until I change that order myself.
4. A trigger with no date leaves its dependents visibly undated, unless they were fixed by order. No date is ever guessed.
5. A change notice lists every date that changed and no false ones, with the newly earlier deadlines first.
6. The day-by-day explanation skips no day, and ends on the date that the outline shows.
7. Nothing I entered is lost: a move keeps every deadline, and a change that I see on the screen is already saved.
