// A plan with every date worked out. A Docket never changes, so its dates can't go stale: a change
// makes a new one.
import ./days { Day }
import ./plan {
  Basis, Entry, EntryId, Mark, Plan, branches_are_unbroken, has_no_repeats, parent_of,
  parents_come_first,
}

// An event's depth is 0.
pub data Place { depth: Size, date: Day? }

pub type Docket {
  pub readonly plan: Plan,
  pub readonly places: Map<EntryId, Place>,
  // The entries in the order that they're shown.
  pub readonly outline: List<EntryId>,
}
  // Every entry hangs from an event, and has the date that its parent, its rule or its order gives.
  claim every id, entry in @plan.entries {
    @places.get(id) is some(place) and belongs_at(entry, place, @places, @plan)
  }

  claim every id, _ in @places { @plan.entries.has(id) }

  // Only a deadline is done. A later run reuses ids, so a mark that outlived its own would pass to
  // another.
  claim every id, _ in @plan.marks { parent_of(id, @plan) is not none }

  // The outline shows every entry once, in its own parent's branch.
  claim every id, _ in @plan.entries { @outline.has(id) }
  claim every id in @outline { @plan.entries.has(id) }
  claim has_no_repeats(@outline)
  claim parents_come_first(@outline, @plan) and branches_are_unbroken(@outline, @plan)

spec fn belongs_at(entry: Entry, place: Place, places: Map<EntryId, Place>, plan: Plan) -> Bool {
  match entry.timing {
    :event(date) => place.depth == 0 and place.date == date
    :deadline(parent, basis) => places.get(parent) is some(above)
      and place.depth == above.depth + 1
      and is_due_on(place.date, basis, starts_on(parent, above.date, plan), plan)
  }
}

// The date that an entry has as a trigger.
pub spec fn starts_on(id: EntryId, own_date: Day?, plan: Plan) -> Day? {
  if plan.marks.get(id) is some(mark) and mark.origin is :day_done { mark.day } else { own_date }
}

spec fn is_due_on(date: Day?, basis: Basis, trigger_date: Day?, plan: Plan) -> Bool {
  match basis {
    :ordered(day, _) => date == some(day)
    :counted(rule) => {
      named = plan.rules.get(rule) else return false
      trigger = trigger_date else return date is none
      named.rule.count_from(trigger, plan.calendar) is some(counted) and date == some(counted.due)
    }
  }
}

// Why a plan has no docket. The Text is the title of the entry that's at fault.
pub type Problem = never_open | adrift(Text) | missing_rule(Text) | off_calendar(Text) | stray_mark

pub fn Problem.message(self) -> Text {
  match self {
    :never_open => "At least one day of the week has to be open."
    :adrift(title) => "\"{title}\" would have no event above it. A branch can't hang under itself."
    :missing_rule(title) => "\"{title}\" needs a rule that wouldn't be there."
    :off_calendar(title) => "\"{title}\" would fall outside the years 0 to 9999."
    :stray_mark => "Only a deadline can be marked done."
  }
}

pub fn Docket.empty() -> Docket { Docket { plan: Plan {}, places: Map(), outline: [] } }

pub fn Docket.new(take plan: Plan) -> Docket {
  claim if succeeds { identical(result.plan, old plan) }

  if days.Weekday.all.all(weekday => plan.calendar.closed_weekdays.has(weekday)) {
    fail Problem.never_open
  }

  for id, _ in plan.marks {
    if plan.entries.get(id)?.timing is not some(:deadline(_, _)) { fail Problem.stray_mark }
  }

  outline = plan.outline()
  var places = Map<EntryId, Place>()
  for id in outline {
    invariant every placed, _ in places { outline.has(placed) }
    invariant every placed, place in places {
      plan.entries.get(placed) is some(entry) and belongs_at(entry, place, places, plan)
    }

    if places.has(id) { panic("an outline lists an entry once") }
    entry = plan.entries.get(id) else panic("an outline lists only the plan's entries")
    places[id] = place_of(entry, places, plan)
  }

  // An entry that the outline didn't reach is in a loop, or is below one or below a missing parent.
  for id, entry in plan.entries {
    if not places.has(id) { fail Problem.adrift(entry.title) }
  }

  Docket { plan, places, outline }
}

fn place_of(entry: Entry, places: Map<EntryId, Place>, plan: Plan) -> Place {
  claim if succeeds { belongs_at(entry, result, places, plan) }

  if entry.rule() is some(rule) and not plan.rules.has(rule) {
    fail Problem.missing_rule(entry.title)
  }

  match entry.timing {
    :event(date) => Place { depth: 0, date }
    :deadline(parent, basis) => {
      above = places.get(parent) else panic("an outline lists a parent before its deadlines")
      depth = above.depth + 1
      match basis {
        :ordered(day, _) => Place { depth, date: day }
        :counted(rule) => {
          trigger = plan.done_origin(parent) else above.date else return Place { depth, date: none }
          counted = plan.rules[rule].rule.count_from(trigger, plan.calendar)
            else fail Problem.off_calendar(entry.title)
          Place { depth, date: counted.due }
        }
      }
    }
  }
}

pub fn Docket.has(self, id: EntryId) -> Bool { @plan.entries.has(id) }

pub fn Docket.entry(self, id: EntryId) -> read Entry { @plan.entries[id] }

// Returns none if the entry is undated, or isn't in this docket.
pub fn Docket.date(self, id: EntryId) -> Day? { (try @places.get(id)).date }

// The date that the entry's dependents count from.
pub fn Docket.trigger_date(self, id: EntryId) -> Day? { @plan.done_origin(id) else @date(id) }

// Returns none unless the entry is a deadline that's done.
pub fn Docket.mark(self, id: EntryId) -> Mark? { try @plan.marks.get(id) }

pub fn Docket.is_done(self, id: EntryId) -> Bool { @plan.marks.has(id) }

pub fn Docket.was_done_late(self, id: EntryId) -> Bool {
  @mark(id) is some(mark) and @date(id) is some(due) and due < mark.day
}

// Many matters have a "Reply", so a deadline is named along with its event.
pub fn Docket.full_title(self, id: EntryId) -> Text {
  var top = id
  while @entry(top).parent() is some(parent) { top = parent }
  title = @entry(id).title
  if top == id { title } else { "{title} ({@entry(top).title})" }
}

pub fn Docket.row_of(self, id: EntryId) -> Size {
  @outline.find(id) else panic("every entry is in the outline")
}

// Returns them in outline order.
pub fn Docket.entries_not_in(self, other: Docket) -> List<EntryId> {
  @outline.filter(id => not other.has(id))
}

// Returns an entry and everything below it, in outline order.
pub fn Docket.branch(self, id: EntryId) -> [EntryId] {
  claim result.first() == id and has_no_repeats(result)
  claim every other: EntryId {
    result.has(other)
      == (other == id or parent_of(other, @plan) is some(parent) and result.has(parent))
  }

  start = @row_of(id)
  depth = @places[id].depth
  var end = start + 1
  while end < @outline.size and @places[@outline[end]].depth > depth {
    invariant every row in start + 1..end { @places[@outline[row]].depth > depth }

    end += 1
  }

  prove every row in 0..@outline.size {
    every top in 0..row {
      if parent_of(@outline[row], @plan) == some(@outline[top]) {
        (start < row < end) == (start <= top < end)
      }
    }
  } by {
    deeper_between(self, top, row, start)
    deeper_between(self, top, row, end)
  }

  @outline[start..end]
}

// Each row between a deadline and its parent is deeper than the parent.
proof fn deeper_between(docket: Docket, top: Int, last: Int, row: Int) {
  require 0 <= top < last < docket.outline.size
  require parent_of(docket.outline[last], docket.plan) == some(docket.outline[top])
  decreases row

  claim if top < row <= last {
    docket.places[docket.outline[row]].depth > docket.places[docket.outline[top]].depth
  }

  if top < row < last {
    prove every above in 0..row {
      if parent_of(docket.outline[row], docket.plan) == some(docket.outline[above]) {
        docket.places[docket.outline[above]].depth >= docket.places[docket.outline[top]].depth
      }
    } by {
      deeper_between(docket, top, last, above)
    }
  }
}

// The harms that a clerk fears, in terms of what she entered and the date that she's shown: a
// deadline on a day when she can't file, a date that was guessed, and an order that's not obeyed.
pub proof fn no_date_misleads(docket: Docket, id: EntryId) {
  require docket.has(id)

  spec calendar = docket.plan.calendar
  claim match docket.plan.entries[id].timing {
    :event(date) => docket.date(id) == date
    :deadline(_, :ordered(day, _)) => docket.date(id) == some(day)
    :deadline(parent, :counted(_)) => if docket.date(id) is some(day) {
      (docket.date(parent) is not none or docket.mark(parent)?.origin == :day_done)
        and not calendar.holidays.has(day)
        and not calendar.closed_weekdays.has(days.weekday(day))
    } else {
      docket.date(parent) is none and docket.mark(parent)?.origin != :day_done
    }
  }
}

// It's an open deadline that's today or past.
pub spec fn is_due(id: EntryId, docket: Docket, today: Day) -> Bool {
  is_due_if_dated(id, docket.date(id), docket, today)
}

// The same, going by a date that's given for it, as a notice's is.
pub spec fn is_due_if_dated(id: EntryId, date: Day?, docket: Docket, today: Day) -> Bool {
  docket.plan.entries.get(id)?.timing is some(:deadline(_, _))
    and not docket.plan.marks.has(id)
    and date is some(day)
    and day <= today
}

pub spec fn keeps_every_date(before: Docket, after: Docket) -> Bool {
  every id, _ in before.plan.entries { after.has(id) and after.date(id) == before.date(id) }
}

// Adding entries changes no date that was there.
pub proof fn adding_moves_nothing(before: Docket, after: Docket) {
  require identical(after.plan.calendar, before.plan.calendar)
  require identical(after.plan.rules, before.plan.rules)
  require identical(after.plan.marks, before.plan.marks)
  require every id, entry in before.plan.entries { after.plan.entries.get(id) == some(entry) }

  claim keeps_every_date(before, after)

  prove every id, _ in before.plan.entries { after.date(id) == before.date(id) } by {
    keeps_date(id, before, after)
  }
}

proof fn keeps_date(id: EntryId, before: Docket, after: Docket) {
  require identical(after.plan.calendar, before.plan.calendar)
  require identical(after.plan.rules, before.plan.rules)
  require identical(after.plan.marks, before.plan.marks)
  require every other, entry in before.plan.entries { after.plan.entries.get(other) == some(entry) }
  require before.has(id)
  decreases before.places[id].depth

  claim after.date(id) == before.date(id)

  if before.entry(id).timing is :deadline(parent, _) { keeps_date(parent, before, after) }
}
