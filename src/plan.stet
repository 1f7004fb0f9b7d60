// What the clerk has entered: the calendar, the rules, and the events with their deadlines. Nothing
// here is worked out or checked, which is the job of a Docket.
import ./calendar { Calendar }
import ./counting { Rule }
import ./days { Day }

pub type EntryId = distinct Int
pub type RuleId = distinct Int

pub data NamedRule { name: Text, rule: Rule }

// A deadline that's fixed by order keeps its rule, if it had one, in case the order is lifted.
pub type Basis = counted(rule: RuleId) | ordered(day: Day, rule: RuleId?)

// An event is the top of a chain, and its date is typed in. A deadline hangs under an event or
// under another deadline.
pub type Timing = event(date: Day?) | deadline(parent: EntryId, basis: Basis)

pub data Entry { title: Text, timing: Timing }

pub data Plan {
  calendar: Calendar = Calendar {},
  rules: Map<RuleId, NamedRule> = Map(),
  entries: Map<EntryId, Entry> = Map(),
}

pub fn Entry.parent(self) -> EntryId? {
  if @timing is :deadline(parent, _) { parent } else { none }
}

pub fn Entry.ordered_day(self) -> Day? {
  if @timing is :deadline(_, :ordered(day, _)) { day } else { none }
}

pub fn Entry.rule(self) -> RuleId? {
  match @timing {
    :event(_) => none
    :deadline(_, :counted(rule)) => rule
    :deadline(_, :ordered(_, rule)) => rule
  }
}

// Lists the entries that hang from an event, each one followed by its own deadlines. Siblings are
// in the order that they were entered.
pub fn Plan.outline(self) -> List<EntryId> {
  var children = Map<EntryId?, List<EntryId>>()
  for id, entry in @entries { children.get_or_insert(entry.parent(), []).push(id) }

  var outline = List<EntryId>(), waiting = List<EntryId>(), parent: EntryId? = none
  loop {
    if children.get(parent) is some(below) { waiting.append(below.reversed()) }
    next = waiting.pop() else return outline
    outline.push(next)
    parent = next
  }
}

pub fn Plan.unused_entry_id(self) -> EntryId {
  claim not @entries.has(result)

  var number = @entries.size + 1
  while @entries.has(EntryId(number)) { number += 1 }
  EntryId(number)
}

pub fn Plan.unused_rule_id(self) -> RuleId {
  claim not @rules.has(result)

  var number = @rules.size + 1
  while @rules.has(RuleId(number)) { number += 1 }
  RuleId(number)
}
