// Dates that follow from what was entered, but that the clerk should look at twice.
import ./days { Day }
import ./docket { Docket }
import ./plan { Entry, EntryId }

// Returns a sentence for each thing that's odd about an entry's date.
pub fn oddities(docket: Docket, id: EntryId) -> List<Text> {
  var found = List<Text>()
  date = docket.date(id) else return found
  if docket.plan.calendar.why_closed(date) is some(reason) {
    found.push("This is a closed day: {reason}.")
  }

  if wrong_side(docket, id) is some(sentence) { found.push(sentence) }
  found
}

// A roll or an order can leave a deadline that's meant to come before its trigger on or after it,
// or the other way round.
fn wrong_side(docket: Docket, id: EntryId) -> Text? {
  entry = docket.entry(id)
  (parent, rule) = (try entry.parent(), docket.plan.rules[try entry.rule()].rule)
  lead = (try docket.date(id) - try docket.trigger_date(parent)) * rule.way.step
  if lead > 0 or (lead == 0 and rule.count == 0) { return none }
  "This isn't {rule.way.relation} \"{docket.entry(parent).title}\", as its rule intends."
}

// A count treats a holiday that nobody has entered as an open day, which is likeliest in a new
// year.
pub fn missing_holidays(docket: Docket, id: EntryId) -> Text? {
  :deadline(parent, :counted(rule_id)) = docket.entry(id).timing else return none
  (rule, trigger) = (docket.plan.rules[rule_id].rule, try docket.trigger_date(parent))
  due = try docket.date(id)

  // A count of calendar days can land in one year and roll back to another.
  landing: Day = if rule.unit is :calendar_days {
    trigger + rule.way.step * rule.count
  } else {
    due
  }

  (first, last) = (min(trigger, min(landing, due)), max(trigger, max(landing, due)))
  covered = Set.of(docket.plan.calendar.holidays.keys().map(day => days.year(day)))
  for year in days.year(first)..=days.year(last) {
    if not covered.has(year) { return "No holidays are entered for {year}." }
  }

  none
}

// An event in the past is only history, but a deadline there may have been missed.
pub fn already_due(entry: Entry, date: Day?, today: Day) -> Text? {
  day = try date
  if entry.parent() is none or day > today { return none }
  if day < today { "This is already past." } else { "This is today." }
}

pub fn all(docket: Docket, id: EntryId) -> List<Text> {
  var found = oddities(docket, id)
  if missing_holidays(docket, id) is some(sentence) { found.push(sentence) }
  found
}
