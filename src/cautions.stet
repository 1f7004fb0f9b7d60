// Dates that follow from what was entered, but that the clerk should look at twice.
import ./days
import ./docket { Docket }
import ./plan { EntryId }

// Returns a sentence for each thing that's odd about an entry's date.
pub fn oddities(docket: Docket, id: EntryId) -> List<Text> {
  var found = List<Text>()
  date = docket.date(id) else return found
  if docket.plan.calendar.why_closed(date) is some(reason) {
    found.push("This is a closed day: {reason}.")
  }

  if wrong_side(docket, id) is some(sentence) { found.push(sentence) }
  found
}

// A roll or an order can leave a deadline that's meant to come before its trigger on or after it,
// or the other way round.
fn wrong_side(docket: Docket, id: EntryId) -> Text? {
  entry = docket.entry(id)
  (parent, rule) = (try entry.parent(), docket.plan.rules[try entry.rule()].rule)
  lead = (try docket.date(id) - try docket.date(parent)) * rule.way.step
  if lead > 0 or (lead == 0 and rule.count == 0) { return none }
  "This isn't {rule.way.relation} \"{docket.entry(parent).title}\", as its rule intends."
}

// A count treats a holiday that nobody has entered as an open day, which is likeliest in a new
// year.
pub fn missing_holidays(docket: Docket, id: EntryId) -> Text? {
  :deadline(parent, :counted(_)) = docket.entry(id).timing else return none
  (start, end) = (days.year(try docket.date(parent)), days.year(try docket.date(id)))
  covered = Set.of(docket.plan.calendar.holidays.keys().map(day => days.year(day)))
  for year in min(start, end)..=max(start, end) {
    if not covered.has(year) { return "No holidays are entered for {year}." }
  }

  none
}

pub fn all(docket: Docket, id: EntryId) -> List<Text> {
  var found = oddities(docket, id)
  if missing_holidays(docket, id) is some(sentence) { found.push(sentence) }
  found
}
