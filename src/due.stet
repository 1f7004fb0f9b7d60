// What's still to be done or to come, with the soonest first.
import ./cautions
import ./days { Day }
import ./docket { Docket, is_due }
import ./plan { EntryId }
import ./printing

pub table Section | heading: Str {
  overdue         | "OVERDUE"
  today           | "TODAY"
  soon            | "NEXT 14 DAYS"
  later           | "LATER"
  undated         | "UNDATED"
}

pub const nothing_due = "Nothing is due."

// A row's date and its `!` come before this column, and its name and cautions start there.
pub const name_column = 20

pub data Row { id: EntryId, date: Day?, section: Section }

// Lists each deadline that isn't done, and each event that isn't past. Ties and undated rows are in
// the outline's order.
pub fn list(docket: Docket, today: Day) -> List<Row> {
  claim every id, _ in docket.plan.entries {
    if is_pending(id, docket, today) {
      any row in result { row.id == id }
    }
  }

  claim every row in result { is_true(row, docket, today) }
  claim result.all_distinct(row => row.id)

  // The rows are in date order, so no section is split.
  claim every i in 0..result.size {
    every j in i..result.size {
      Int(result[i].section) <= Int(result[j].section)
        and if result[j].date is some(last) { result[i].date is some(first) and first <= last }
    }
  }

  rows = docket.outline.filter_map(id => row_for(id, docket, today))
  rows.sorted_by(row => row.date else Int.max_value())
}

fn row_for(id: EntryId, docket: Docket, today: Day) -> Row? {
  date = docket.date(id)
  section = section_of(date, today)
  if docket.is_done(id) or section is :overdue and docket.entry(id).parent() is none { return none }
  Row { id, date, section }
}

fn section_of(date: Day?, today: Day) -> Section {
  day = date else return :undated
  match day - today {
    0 => :today
    1..=14 => :soon
    else => if day < today { :overdue } else { :later }
  }
}

// Says how many deadlines are overdue or due today, unless there are none.
pub fn alert(docket: Docket, today: Day) -> Text? {
  // No open deadline is today or past without an alert.
  claim every id, _ in docket.plan.entries {
    if is_due(id, docket, today) { result is not none }
  }

  alert_among(docket.outline, docket, today)
}

// The same, counting only these entries.
pub fn alert_among(ids: [EntryId], docket: Docket, today: Day) -> Text? {
  claim every id in ids {
    if is_due(id, docket, today) { result is not none }
  }

  deadlines = ids
    .filter(id => docket.entry(id).parent() is not none)
    .filter_map(id => row_for(id, docket, today))
  overdue = deadlines.count(row => row.section is :overdue)
  due_today = deadlines.count(row => row.section is :today)
  if overdue + due_today == 0 { none } else { "{overdue} overdue, {due_today} due today." }
}

// Returns the row to select once the list has changed. That's the same entry if it's still listed,
// or else the next one that is, or else the last row.
pub fn follow(selected: Size, before: [Row], after: [Row]) -> Size {
  if before.is_empty() or after.is_empty() { return 0 }
  var positions = Map<EntryId, Size>()
  for position, row in after { positions[row.id] = position }
  for row in before[selected..] {
    if positions.get(row.id) is some(position) { return position }
  }

  after.size - 1
}

pub fn printed(docket: Docket, today: Day) -> Text {
  rows = list(docket, today)
  var page: List<Text> = ["Due list, {days.show(today)}"]
  if rows.is_empty() { page.append(["", nothing_due]) }
  for at, row in rows {
    if starts_section(rows, at) { page.append(["", row.section.heading]) }
    flag = if cautions.oddities(docket, row.id).is_empty() { "" } else { " !" }
    date = "  {days.show_or_undated(row.date)}{flag}"
    page.push(date.pad_end(name_column) + docket.full_title(row.id))
    for sentence in cautions.all(docket, row.id) {
      page.push("{" ".repeat(name_column)}! {sentence}")
    }
  }

  printing.page(page)
}

pub fn starts_section(rows: [Row], at: Size) -> Bool {
  at == 0 or rows[at - 1].section != rows[at].section
}

spec fn is_pending(id: EntryId, docket: Docket, today: Day) -> Bool {
  match docket.plan.entries.get(id)?.timing {
    some(:deadline(_, _)) => not docket.plan.marks.has(id)
    some(:event(some(day))) => day >= today
    some(:event(none)) => true
    none => false
  }
}

// A row belongs on the list, has the outline's date, and is in the right section.
spec fn is_true(row: Row, docket: Docket, today: Day) -> Bool {
  is_pending(row.id, docket, today) and row.date == docket.date(row.id) and match row.section {
    :overdue => row.date is some(day) and day < today
    :today => row.date == some(today)
    :soon => row.date is some(day) and today < day <= today + 14
    :later => row.date is some(day) and day > today + 14
    :undated => row.date is none
  }
}
