// The ways that a docket can be changed.
import ./days { Day, Weekday }
import ./docket { Docket }
import ./plan { Entry, EntryId, NamedRule, Plan, RuleId }

// A `put` adds something, or replaces what has that id or day. Removing an entry removes its
// branch.
pub type Change =
  | put_entry(EntryId, Entry)
  | move(EntryId, onto: EntryId)
  | remove_entry(EntryId)
  | put_rule(RuleId, NamedRule)
  | remove_rule(RuleId)
  | put_holiday(Day, name: Text)
  | remove_holiday(Day)
  | toggle_weekday(Weekday)

// Returns the docket as it is after the change, or fails with a Problem.
pub fn apply(before: Docket, change: Change) -> Docket {
  // A date that's fixed by order stays put, unless that very deadline is rewritten.
  claim if succeeds {
    every id, entry in before.plan.entries {
      if entry.ordered_day() is some(day) and result.has(id) and not rewrites(change, id) {
        result.date(id) == some(day)
      }
    }
  }

  // Only a removal loses an entry.
  claim if succeeds and change is not :remove_entry(_) {
    every id, _ in before.plan.entries { result.has(id) }
  }

  // A move gives one deadline a new parent, and touches nothing else that was entered.
  claim if succeeds and change is :move(moved, onto) {
    identical(result.plan, Plan { ..before.plan, entries: result.plan.entries })
      and every id, entry in before.plan.entries {
        result.plan.entries.get(id)
          == if id == moved and entry.timing is :deadline(_, basis) {
            Entry { title: entry.title, timing: :deadline(onto, basis) }
          } else {
            entry
          }
      }
  }

  var plan = before.plan
  match change {
    :put_entry(id, entry) => plan.entries[id] = entry
    :move(id, onto) => {
      :deadline(_, basis) = before.entry(id).timing else panic("only a deadline is moved")
      plan.entries[id].timing = :deadline(onto, basis)
    }
    :remove_entry(id) => {
      branch = Set.of(before.branch(id))
      plan.entries.retain((other, _) => not branch.has(other))
    }
    :put_rule(id, named) => plan.rules[id] = named
    :remove_rule(id) => plan.rules.retain((other, _) => other != id)
    :put_holiday(day, name) => plan.calendar.holidays[day] = name
    :remove_holiday(day) => plan.calendar.holidays.retain((other, _) => other != day)
    :toggle_weekday(weekday) => plan.calendar.toggle(weekday)
  }

  Docket.new(plan)
}

spec fn rewrites(change: Change, id: EntryId) -> Bool { change is :put_entry(put, _) and put == id }
