// A slow, plain version of the Due list, written from NOTES.md. It shares no code with due.
import ./days { Day }
import ./docket { Docket }
import ./plan { EntryId }

// Returns each row's heading and entry.
pub fn rows(docket: Docket, today: Day) -> List<(Text, EntryId)> {
  var found = List<(Text, EntryId)>()
  open = docket.outline.filter(id => not docket.plan.marks.has(id))
  for day in Set.of(open.filter_map(id => docket.date(id))).keys().sorted() {
    for id in open {
      is_past_event = docket.entry(id).timing is :event(_) and day < today
      if docket.date(id) == day and not is_past_event { found.push((heading(day, today), id)) }
    }
  }

  for id in open {
    if docket.date(id) is none { found.push(("UNDATED", id)) }
  }

  found
}

fn heading(day: Day, today: Day) -> Text {
  if day < today { return "OVERDUE" }
  if day == today { return "TODAY" }
  if day <= today + 14 { "NEXT 14 DAYS" } else { "LATER" }
}
