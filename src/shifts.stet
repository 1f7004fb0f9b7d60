// What a change did to each date.
import ./days { Day }
import ./docket { Docket }
import ./plan { EntryId }

// These are in the order that a notice lists them. `held` is an ordered date that stayed put while
// its trigger changed.
pub table Effect | heading: Str {
  earlier        | "NEWLY EARLIER"
  dated          | "NEWLY DATED"
  added          | "ADDED"
  undated        | "NOW UNDATED"
  later          | "NOW LATER"
  removed        | "REMOVED"
  held           | "HELD BY ORDER"
}

pub data Shift { id: EntryId, effect: Effect, was: Day?, now: Day? }

// Lists the shifts by their effect, and then with the soonest date first.
pub fn between(before: Docket, after: Docket) -> List<Shift> {
  // No date changes unannounced.
  claim every id, _ in before.plan.entries {
    if not after.has(id) or after.date(id) != before.date(id) {
      any shift in result { shift.id == id }
    }
  }

  claim every id, _ in after.plan.entries {
    if not before.has(id) {
      any shift in result { shift.id == id }
    }
  }

  claim every shift in result { is_true(shift, before, after) }

  // The newly earlier dates come first.
  claim every i in 0..result.size {
    every j in i..result.size {
      if is_earlier(result[j]) { is_earlier(result[i]) }
    }
  }

  ids = before.plan.entries.keys() + after.plan.entries.keys().filter(id => not before.has(id))
  shifts = ids.filter_map(id => {
    Shift {
      id,
      effect: try effect_on(id, before, after),
      was: before.date(id),
      now: after.date(id),
    }
  })

  shifts.sorted_by(shift => (Int(shift.effect), shift.now else shift.was else Int.max_value()))
}

fn effect_on(id: EntryId, before: Docket, after: Docket) -> Effect? {
  if not before.has(id) { return :added }
  if not after.has(id) { return :removed }
  match (before.date(id), after.date(id)) {
    (none, none) => none
    (none, some(_)) => :dated
    (some(_), none) => :undated
    (some(was), some(now)) if now < was => :earlier
    (some(was), some(now)) if now > was => :later
    (some(_), some(_)) => if is_held(id, before, after) { :held } else { none }
  }
}

fn is_held(id: EntryId, before: Docket, after: Docket) -> Bool {
  :deadline(old_parent, :ordered(_, _)) = before.entry(id).timing else return false
  :deadline(new_parent, :ordered(_, _)) = after.entry(id).timing else return false
  old_parent != new_parent or before.date(old_parent) != after.date(new_parent)
}

spec fn is_earlier(shift: Shift) -> Bool {
  shift.was is some(was) and shift.now is some(now) and now < was
}

// A shift has the entry's real dates, and is under the right heading.
spec fn is_true(shift: Shift, before: Docket, after: Docket) -> Bool {
  shift.was == before.date(shift.id) and shift.now == after.date(shift.id) and match shift.effect {
    :earlier => is_earlier(shift)
    :dated => before.has(shift.id) and shift.was is none and shift.now is not none
    :added => not before.has(shift.id) and after.has(shift.id)
    :undated => after.has(shift.id) and shift.was is not none and shift.now is none
    :later => shift.was is some(was) and shift.now is some(now) and now > was
    :removed => before.has(shift.id) and not after.has(shift.id)
    :held => shift.was == shift.now
      and after.plan.entries.get(shift.id) is some(entry)
      and entry.ordered_day() is not none
  }
}
