// What the clerk has entered: the calendar, the rules, and the events with their deadlines. Nothing
// here is worked out or checked, which is the job of a Docket.
import ./calendar { Calendar }
import ./counting { Rule }
import ./days { Day }

pub type EntryId = distinct Int
pub type RuleId = distinct Int

pub data NamedRule { name: Text, rule: Rule }

// A deadline that's fixed by order keeps its rule, if it had one, in case the order is lifted.
pub type Basis = counted(rule: RuleId) | ordered(day: Day, rule: RuleId?)

// An event is the top of a chain, and its date is typed in. A deadline hangs under an event or
// under another deadline.
pub type Timing = event(date: Day?) | deadline(parent: EntryId, basis: Basis)

pub data Entry { title: Text, timing: Timing }

// What a done deadline's dependents count from.
pub type Origin = due_date | day_done

// Says that a deadline is done, and on what day.
pub data Mark { day: Day, origin: Origin }

// The marks are apart from the entries, so that rewriting an entry can't lose one.
pub data Plan {
  calendar: Calendar = Calendar {},
  rules: Map<RuleId, NamedRule> = Map(),
  entries: Map<EntryId, Entry> = Map(),
  marks: Map<EntryId, Mark> = Map(),
}

pub fn Entry.parent(self) -> EntryId? {
  if @timing is :deadline(parent, _) { parent } else { none }
}

pub fn Entry.ordered_day(self) -> Day? {
  if @timing is :deadline(_, :ordered(day, _)) { day } else { none }
}

pub fn Entry.rule(self) -> RuleId? {
  match @timing {
    :event(_) => none
    :deadline(_, :counted(rule)) => rule
    :deadline(_, :ordered(_, rule)) => rule
  }
}

// Returns the day that the entry was done, if its dependents count from that.
pub fn Plan.done_origin(self, id: EntryId) -> Day? {
  mark = try @marks.get(id)
  if mark.origin is :day_done { mark.day } else { none }
}

// Lists the entries that hang from an event, each one followed by its own deadlines. Siblings are
// in the order that they were entered.
pub fn Plan.outline(self) -> List<EntryId> {
  claim every id in result { @entries.has(id) }
  claim every id, _ in @entries {
    result.has(id) or parent_of(id, self) is some(parent) and not result.has(parent)
  }

  claim has_no_repeats(result)
  claim parents_come_first(result, self)
  claim branches_are_unbroken(result, self)

  children = @children()
  var outline = List<EntryId>(), waiting = List<EntryId>(), parent: EntryId? = none
  loop {
    invariant parent == outline.last() and (outline.size > 0 or waiting.size == 0)
    invariant every id in waiting { @entries.has(id) and not outline.has(id) }
    invariant has_no_repeats(outline) and has_no_repeats(waiting)
    invariant parents_come_first(outline, self)
    invariant every id in waiting {
      if parent_of(id, self) is some(above) { outline.has(above) and parent != some(above) }
    }

    invariant every id, _ in @entries {
      outline.has(id)
        or waiting.has(id)
        or parent_of(id, self) == parent
        or parent_of(id, self) is some(above) and not outline.has(above)
    }

    invariant every id in waiting { can_follow(id, outline, self) }
    invariant deepest_wait_last(waiting, outline, self)

    if children.get(parent) is some(below) { waiting.append(below.reversed()) }
    prove every id in waiting { @entries.has(id) and not outline.has(id) }
    prove every id in waiting { can_follow(id, outline, self) }
    next = waiting.pop() else return outline
    outline.push(next)
    parent = next
  }
}

// Lists the entries that are directly under each one. The events are under none.
fn Plan.children(self) -> Map<EntryId?, List<EntryId>> {
  claim every parent, below in result {
    has_no_repeats(below)
      and every id in below { @entries.has(id) and parent_of(id, self) == parent }
  }

  claim every id, _ in @entries {
    result.get(parent_of(id, self)) is some(below) and below.has(id)
  }

  var children = Map<EntryId?, List<EntryId>>()
  for id, entry in @entries {
    invariant every parent, below in children {
      has_no_repeats(below) and every child in below {
        @entries.has(child) and parent_of(child, self) == parent and not _rest.has(child)
      }
    }

    invariant every child, _ in @entries {
      _rest.has(child) or children.get(parent_of(child, self)) is some(below) and below.has(child)
    }

    children.get_or_insert(entry.parent(), []).push(id)
  }

  children
}

// An id is retired when its entry leaves the docket, by a removal or by an undo.
pub fn Plan.unused_entry_ids(self, count: Size, retired: Set<EntryId>) -> List<EntryId> {
  claim result.size == count and has_no_repeats(result)
  claim every id in result { not @entries.has(id) and not retired.has(id) }

  var ids = List<EntryId>(), number = @entries.size
  while ids.size < count {
    invariant every id in ids {
      Int(id) <= number and not @entries.has(id) and not retired.has(id)
    }

    number += 1
    next = EntryId(number)
    if not @entries.has(next) and not retired.has(next) { ids.push(next) }
  }

  ids
}

pub fn Plan.unused_rule_id(self) -> RuleId {
  claim not @rules.has(result)

  var number = @rules.size + 1
  while @rules.has(RuleId(number)) { number += 1 }
  RuleId(number)
}

// What follows says what an outline is, for the claims.

pub spec fn parent_of(id: EntryId, plan: Plan) -> EntryId? {
  if plan.entries.get(id) is some(entry) and entry.timing is :deadline(parent, _) {
    parent
  } else {
    none
  }
}

pub spec fn has_no_repeats(ids: [EntryId]) -> Bool {
  every i in 0..ids.size {
    every j in i + 1..ids.size { ids[i] != ids[j] }
  }
}

pub spec fn parents_come_first(outline: [EntryId], plan: Plan) -> Bool {
  every row, id in outline {
    if parent_of(id, plan) is some(parent) {
      any top in 0..row { outline[top] == parent }
    }
  }
}

// Nothing from another branch comes between a deadline and its parent.
pub spec fn branches_are_unbroken(outline: [EntryId], plan: Plan) -> Bool {
  every top in 0..outline.size {
    every last in top + 1..outline.size {
      if parent_of(outline[last], plan) == some(outline[top]) {
        every row in top + 1..last { hangs_from_below(outline[row], top, outline, plan) }
      }
    }
  }
}

// It's a deadline, and its parent isn't in a row above `top`.
pub spec fn hangs_from_below(id: EntryId, top: Int, outline: [EntryId], plan: Plan) -> Bool {
  parent_of(id, plan) is some(parent)
    and every row, other in outline { row >= top or other != parent }
}

// Listing it next would leave its parent's branch unbroken.
spec fn can_follow(id: EntryId, outline: [EntryId], plan: Plan) -> Bool {
  every top in 0..outline.size {
    if parent_of(id, plan) == some(outline[top]) {
      every row in top + 1..outline.size { hangs_from_below(outline[row], top, outline, plan) }
    }
  }
}

// Whatever will be listed before a waiting deadline is in the branch of that deadline's parent.
spec fn deepest_wait_last(waiting: [EntryId], outline: [EntryId], plan: Plan) -> Bool {
  every top in 0..outline.size {
    every i in 0..waiting.size {
      if parent_of(waiting[i], plan) == some(outline[top]) {
        every j in i + 1..waiting.size { hangs_from_below(waiting[j], top, outline, plan) }
      }
    }
  }
}
