// What the status line warns of, where there's no notice to do it.
import ./cautions
import ./changes { Change }
import ./days { Day }
import ./docket { Docket, is_due }
import ./due
import ./plan { EntryId }

// One that speaks of what's past or due holds only on the day that it's `as_of`.
pub data Warning { text: Text, as_of: Day? }

pub fn at_start(docket: Docket, today: Day) -> Warning? {
  Warning { text: try due.alert(docket, today), as_of: today }
}

// Only what a change adds is warned of here. Any other date that it affects is in its notice.
pub fn of_change(change: Change, before: Docket, after: Docket, today: Day) -> Warning? {
  claim if change is :add_entry(_) | :copy_event(_) {
    every id, _ in after.plan.entries {
      if not before.has(id) and is_due(id, after, today) {
        result is some(warning) and warning.as_of == today
      }
    }
  }

  claim if change is :copy_event(_) {
    every id, entry in after.plan.entries {
      if not before.has(id) and entry.timing is :deadline(_, :ordered(_, _)) { result is not none }
    }
  }

  match change {
    :add_entry(_) => of_addition(after.entries_not_in(before), after, today)
    :copy_event(_) => of_copy(after.entries_not_in(before), after, today)
    else => none
  }
}

fn of_addition(added: [EntryId], docket: Docket, today: Day) -> Warning? {
  sentences = added.filter_map(id => cautions.already_due(docket.entry(id), docket.date(id), today))
  Warning { text: try sentences.first(), as_of: today }
}

fn of_copy(added: [EntryId], docket: Docket, today: Day) -> Warning? {
  var sentences = List<Text>(), as_of: Day? = none
  if due.alert_among(added, docket, today) is some(alert) {
    sentences.push(alert)
    as_of = today
  }

  ordered = added.count(id => docket.entry(id).ordered_day() is not none)
  if ordered > 0 { sentences.push("{ordered} still fixed by order.") }
  if sentences.is_empty() { none } else { Warning { text: sentences.join(" "), as_of } }
}
