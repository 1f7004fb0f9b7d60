// Copying an event with its deadlines, to start a new matter from an old one.
import ./days { Day }
import ./docket { Docket }
import ./due
import ./plan { Basis, Entry, EntryId, Plan }

// The event to copy, and the new event's name and date.
pub data EventCopy { original: EntryId, title: Text, date: Day? }

// Returns the docket's plan with the copy entered last. No mark is copied, since nothing in the new
// matter has been done.
pub fn EventCopy.added_to(self, before: Docket) -> Plan {
  require before.entry(@original).parent() is none

  originals = before.branch(@original)
  ids = before.plan.unused_entry_ids(originals.size)
  var plan = before.plan, copy_of = Map<EntryId, EntryId>()
  for row, original in originals {
    entry = before.entry(original)
    plan.entries[ids[row]] = match entry.timing {
      :event(_) => Entry { title: @title, timing: :event(@date) }
      :deadline(parent, basis) => Entry {
        title: entry.title,
        timing: :deadline(copy_of[parent], copied_basis(basis)),
      }
    }

    copy_of[original] = ids[row]
  }

  plan
}

// An order belongs to its own matter, so it's only kept where there's no rule to count by.
fn copied_basis(basis: Basis) -> Basis {
  if basis is :ordered(_, some(rule)) { :counted(rule) } else { basis }
}

// Returns a sentence for each thing that the clerk should know about the entries that a copy added.
pub fn warnings(before: Docket, after: Docket, today: Day) -> List<Text> {
  added = after.outline.filter(id => not before.has(id))
  var found = List<Text>()
  if due.alert_among(added, after, today) is some(sentence) { found.push(sentence) }
  ordered = added.count(id => after.entry(id).ordered_day() is not none)
  if ordered > 0 { found.push("{ordered} still fixed by order.") }
  found
}
