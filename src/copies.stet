// Copying an event with its deadlines, to start a new matter from an old one.
import ./days { Day }
import ./docket { Docket }
import ./plan { Basis, Entry, EntryId, Plan }

// The event to copy, and the new event's name and date.
pub data EventCopy { original: EntryId, title: Text, date: Day? }

// Returns the docket's plan with the copy entered last. No mark is copied, since nothing in the new
// matter has been done.
pub fn EventCopy.added_to(self, before: Docket, retired: Set<EntryId>) -> Plan {
  require before.entry(@original).parent() is none

  claim identical(result, Plan { ..before.plan, entries: result.entries })
  claim every id, entry in before.plan.entries { result.entries.get(id) == some(entry) }
  claim is_entered_last(self, before.branch(@original), before.plan, result)
  claim every id, _ in result.entries { before.has(id) or not retired.has(id) }

  originals = before.branch(@original)
  ids = before.plan.unused_entry_ids(originals.size, retired)
  var plan = before.plan, copy_of = Map<EntryId, EntryId>()
  for row, original in originals {
    invariant identical(plan, Plan { ..before.plan, entries: plan.entries })
    invariant plan.entries.keys() == before.plan.entries.keys() + ids[..row]
    invariant every id, entry in before.plan.entries { plan.entries.get(id) == some(entry) }
    invariant every id, new in copy_of {
      any top in 0..row { originals[top] == id and ids[top] == new }
    }

    invariant if row > 0 {
      plan.entries.get(ids[0]) == Entry { title: @title, timing: :event(@date) }
    }

    invariant every done in 1..row { is_copied(done, originals, ids, before.plan, plan) }

    entry = before.entry(original)
    plan.entries[ids[row]] = match entry.timing {
      :event(_) => Entry { title: @title, timing: :event(@date) }
      :deadline(parent, basis) => Entry {
        title: entry.title,
        timing: :deadline(copy_of[parent], copied_basis(basis)),
      }
    }

    copy_of[original] = ids[row]
  }

  plan
}

// An order belongs to its own matter, so it's only kept where there's no rule to count by.
fn copied_basis(basis: Basis) -> Basis {
  if basis is :ordered(_, some(rule)) { :counted(rule) } else { basis }
}

// What follows says what a copy is, for the claims.

// The new entries are the new event, and then a copy of each of the other originals in turn.
pub spec fn is_entered_last(
  wanted: EventCopy,
  originals: [EntryId],
  before: Plan,
  after: Plan,
) -> Bool {
  if after.entries.size != before.entries.size + originals.size { return false }
  added = after.entries.keys()[before.entries.size..]
  (every id in added { not before.entries.has(id) })
    and added.first() is some(event)
    and after.entries.get(event) == Entry { title: wanted.title, timing: :event(wanted.date) }
    and every row in 1..added.size { is_copied(row, originals, added, before, after) }
}

// The copy has its original's name and rule, or else its order, and is under its parent's copy.
spec fn is_copied(
  row: Int,
  originals: [EntryId],
  added: [EntryId],
  before: Plan,
  after: Plan,
) -> Bool {
  if not (0 <= row < originals.size and row < added.size) { return false }
  was = before.entries.get(originals[row]) else return false
  now = after.entries.get(added[row]) else return false
  :deadline(old_parent, old_basis) = was.timing else return false
  :deadline(parent, basis) = now.timing else return false
  now.title == was.title
    and (if was.rule() is some(rule) { basis == :counted(rule) } else { basis == old_basis })
    and any top in 0..row { originals[top] == old_parent and added[top] == parent }
}
