// What the status line warns of, where there's no notice to do it.
import ./cautions
import ./changes { Change }
import ./copies { is_due, needs_warning }
import ./days { Day }
import ./docket { Docket }
import ./due
import ./plan { EntryId }

// One that speaks of what's past or due holds only on the day that it's `as_of`.
pub data Warning { text: Text, as_of: Day? }

pub fn at_start(docket: Docket, today: Day) -> Warning? {
  Warning { text: try due.alert(docket, today), as_of: today }
}

// Only what a change adds is warned of here. Any other date that it affects is in its notice.
pub fn of_change(change: Change, before: Docket, after: Docket, today: Day) -> Warning? {
  match change {
    :add_entry(_) => of_addition(after.entries_not_in(before)[0], after, today)
    :copy_event(_) => of_copy(after.entries_not_in(before), after, today)
    else => none
  }
}

fn of_addition(id: EntryId, docket: Docket, today: Day) -> Warning? {
  claim if is_due(id, docket, today) { result is some(warning) and warning.as_of == today }

  Warning { text: try cautions.already_due(docket.entry(id), docket.date(id), today), as_of: today }
}

fn of_copy(added: [EntryId], docket: Docket, today: Day) -> Warning? {
  // No new deadline is today or past, or has another matter's order, without a warning.
  claim every id in added {
    if needs_warning(id, docket, today) {
      result is some(warning) and if is_due(id, docket, today) { warning.as_of == today }
    }
  }

  var sentences = List<Text>(), as_of: Day? = none
  if due.alert_among(added, docket, today) is some(alert) {
    sentences.push(alert)
    as_of = today
  }

  ordered = added.count(id => docket.entry(id).ordered_day() is not none)
  if ordered > 0 { sentences.push("{ordered} still fixed by order.") }
  if sentences.is_empty() { none } else { Warning { text: sentences.join(" "), as_of } }
}
