// Copying an event with its deadlines, to start a new matter from an old one.
import ./days { Day }
import ./docket { Docket }
import ./plan { Basis, Entry, EntryId, Plan }

// The event to copy, and the new event's name and date.
pub data EventCopy { original: EntryId, title: Text, date: Day? }

// Returns the docket's plan with the copy entered last. No mark is copied, since nothing in the new
// matter has been done.
pub fn EventCopy.added_to(self, before: Docket) -> Plan {
  require before.entry(@original).parent() is none

  originals = before.branch(@original)
  ids = before.plan.unused_entry_ids(originals.size)
  var plan = before.plan, copy_of = Map<EntryId, EntryId>()
  for row, original in originals {
    entry = before.entry(original)
    plan.entries[ids[row]] = match entry.timing {
      :event(_) => Entry { title: @title, timing: :event(@date) }
      :deadline(parent, basis) => Entry {
        title: entry.title,
        timing: :deadline(copy_of[parent], copied_basis(basis)),
      }
    }

    copy_of[original] = ids[row]
  }

  plan
}

// An order belongs to its own matter, so it's only kept where there's no rule to count by.
fn copied_basis(basis: Basis) -> Basis {
  if basis is :ordered(_, some(rule)) { :counted(rule) } else { basis }
}
