// What a change did to each date.
import ./changes { Change }
import ./days { Day }
import ./docket { Docket, starts_on }
import ./plan { EntryId }

// These are in the order that a notice lists them. `closed` is a date that stayed put while its day
// closed, and `held` is any other ordered date that stayed put while its trigger changed.
pub table Effect | heading: Str {
  earlier        | "NEWLY EARLIER"
  closed         | "NOW ON A CLOSED DAY"
  dated          | "NEWLY DATED"
  added          | "ADDED"
  undated        | "NOW UNDATED"
  later          | "NOW LATER"
  removed        | "REMOVED"
  held           | "HELD BY ORDER"
}

// This section comes after those of the effects.
pub const done_heading = "ALREADY DONE"

// A done deadline `is_set_aside` under `done_heading`, unless it's removed or put back.
pub data Shift { id: EntryId, effect: Effect, was: Day?, now: Day?, is_set_aside: Bool }

pub fn Shift.heading(self) -> Str {
  if @is_set_aside { done_heading } else { @effect.heading }
}

// Lists the shifts by their section, and then with the soonest date first.
pub fn between(before: Docket, after: Docket) -> List<Shift> {
  // No date changes unannounced.
  claim every id, _ in before.plan.entries {
    if not after.has(id) or after.date(id) != before.date(id) {
      any shift in result { shift.id == id }
    }
  }

  claim every id, _ in after.plan.entries {
    if not before.has(id) {
      any shift in result { shift.id == id }
    }
  }

  // Nor does an ordered date stay put unannounced while its trigger changes.
  claim every id, _ in before.plan.entries {
    if stays_put(id, before, after) and not day_closes(id, before, after) {
      any shift in result { shift.id == id and shift.effect is :held }
    }
  }

  // Nor does the day of an event or an order close unannounced.
  claim every id, _ in before.plan.entries {
    if day_closes(id, before, after) {
      any shift in result { shift.id == id and shift.effect is :closed }
    }
  }

  claim every shift in result { is_true(shift, before, after) }
  claim result.all_distinct(shift => shift.id)

  // The newly earlier dates that aren't done come first.
  claim every i in 0..result.size {
    every j in i..result.size {
      if is_earlier(result[j]) and not after.is_done(result[j].id) {
        is_earlier(result[i]) and not after.is_done(result[i].id)
      }
    }
  }

  claim every i in 0..result.size {
    every j in i..result.size { may_precede(result[i], result[j]) }
  }

  ids = before.plan.entries.keys() + after.plan.entries.keys().filter(id => not before.has(id))
  prove ids.all_distinct(id => id)
  prove every id in ids { before.has(id) or after.has(id) }
  shifts = ids.filter_map(id => shift_of(id, before, after))
  prove every shift in shifts { is_true(shift, before, after) }
  proof no_shift_repeats(ids, before, after)
  prove shifts.all_distinct(shift => shift.id)
  shifts.sorted_by(shift => (rank(shift), shift.now else shift.was else Int.max_value()))
}

fn rank(shift: Shift) -> Int {
  if not shift.is_set_aside { return Int(shift.effect) }
  if shift.now is none { Effect.all.size + 1 } else { Effect.all.size }
}

fn shift_of(id: EntryId, before: Docket, after: Docket) -> Shift? {
  claim if result is some(shift) { shift.id == id }
  claim if result is some(shift) and (before.has(id) or after.has(id)) {
    is_true(shift, before, after)
  }

  claim if day_closes(id, before, after) {
    result is some(shift) and shift.effect is :closed
  } else if stays_put(id, before, after) {
    result is some(shift) and shift.effect is :held
  }

  Shift {
    id,
    effect: try effect_on(id, before, after),
    was: before.date(id),
    now: after.date(id),
    is_set_aside: before.has(id) and after.is_done(id),
  }
}

fn effect_on(id: EntryId, before: Docket, after: Docket) -> Effect? {
  if not before.has(id) { return :added }
  if not after.has(id) { return :removed }
  match (before.date(id), after.date(id)) {
    (none, none) => none
    (none, some(_)) => :dated
    (some(_), none) => :undated
    (some(was), some(now)) if now < was => :earlier
    (some(was), some(now)) if now > was => :later
    (some(_), some(day))
      if before.plan.calendar.is_open(day) and not after.plan.calendar.is_open(day) => :closed
    (some(_), some(_)) => if is_held(id, before, after) { :held } else { none }
  }
}

fn is_held(id: EntryId, before: Docket, after: Docket) -> Bool {
  :deadline(old_parent, :ordered(_, _)) = before.entry(id).timing else return false
  :deadline(new_parent, :ordered(_, _)) = after.entry(id).timing else return false
  old_parent != new_parent or before.trigger_date(old_parent) != after.trigger_date(new_parent)
}

// The harm that a clerk fears: she closes the day of a hearing or an order, and the date slips, or
// nothing tells her to ring the court.
pub proof fn no_day_closes_unnoticed(
  before: Docket,
  change: Change,
  retired: Set<EntryId>,
  id: EntryId,
  day: Day,
) {
  require before.has(id)
  require before.entry(id).timing == :event(day) or before.entry(id).ordered_day() == day
  require before.plan.calendar.is_open(day)
  require change is :put_holiday(holiday, _) and holiday == day
    or change == :toggle_weekday(days.weekday(day))

  claim if changes.apply(before, change, retired) returns after
      and between(before, after) returns listed {
    after.date(id) == day and any shift in listed { shift.id == id }
  }
}

spec fn is_earlier(shift: Shift) -> Bool {
  shift.was is some(was) and shift.now is some(now) and now < was
}

// A shift has the entry's real dates, and is under the right heading.
spec fn is_true(shift: Shift, before: Docket, after: Docket) -> Bool {
  is_done = after.plan.marks.has(shift.id)
  if shift.is_set_aside != (is_done and shift.effect is not :added | :removed) { return false }
  shift.was == before.date(shift.id) and shift.now == after.date(shift.id) and match shift.effect {
    :earlier => is_earlier(shift)
    :closed => day_closes(shift.id, before, after)
    :dated => before.has(shift.id) and shift.was is none and shift.now is not none
    :added => not before.has(shift.id) and after.has(shift.id)
    :undated => after.has(shift.id) and shift.was is not none and shift.now is none
    :later => shift.was is some(was) and shift.now is some(now) and now > was
    :removed => before.has(shift.id) and not after.has(shift.id)
    :held => stays_put(shift.id, before, after) and not day_closes(shift.id, before, after)
  }
}

// It's an event or an order with the same date as before, and that day was open and is now closed.
spec fn day_closes(id: EntryId, before: Docket, after: Docket) -> Bool {
  after.plan.entries.get(id)?.timing is some(:event(some(day)) | :deadline(_, :ordered(day, _)))
    and before.date(id) == some(day)
    and before.plan.calendar.is_open(day)
    and not after.plan.calendar.is_open(day)
}

// It's fixed by order at the same day as before, while its trigger is another entry, or has moved,
// gained or lost the date that its dependents count from.
spec fn stays_put(id: EntryId, before: Docket, after: Docket) -> Bool {
  before.plan.entries.get(id)?.timing is some(:deadline(old_trigger, :ordered(was, _)))
    and after.plan.entries.get(id)?.timing is some(:deadline(trigger, :ordered(now, _)))
    and was == now
    and not (trigger == old_trigger
      and starts_on(trigger, after.date(trigger), after.plan)
        == starts_on(trigger, before.date(trigger), before.plan))
}

// The sections don't mix, and each has its soonest date first. An entry that no longer has a date
// goes by the one that it had, and one that never had any comes last. Of the done ones, all that
// are undated come last.
spec fn may_precede(first: Shift, second: Shift) -> Bool {
  if section(first) != section(second) { return section(first) < section(second) }
  if first.is_set_aside and (first.now is none) != (second.now is none) {
    return second.now is none
  }

  second_day = (second.now else second.was) else return true
  (first.now else first.was) is some(first_day) and first_day <= second_day
}

spec fn section(shift: Shift) -> Int {
  if shift.is_set_aside { return 9 }
  match shift.effect {
    :earlier => 1
    :closed => 2
    :dated => 3
    :added => 4
    :undated => 5
    :later => 6
    :removed => 7
    :held => 8
  }
}

proof fn no_shift_repeats(ids: [EntryId], before: Docket, after: Docket) {
  require ids.all_distinct(id => id)

  claim ids.filter_map(id => shift_of(id, before, after)).all_distinct(shift => shift.id)
  claim every shift in ids.filter_map(id => shift_of(id, before, after)) { ids.has(shift.id) }

  if ids.size > 0 { no_shift_repeats(ids[..ids.size - 1], before, after) }
}
