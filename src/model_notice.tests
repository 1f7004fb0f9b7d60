// A slow, plain version of a notice's lines, written from NOTES.md. It takes each docket's word for
// its dates, and shares no code with shifts, notice or cautions.
import time { Date }
import ./days { Day }
import ./docket { Docket }
import ./plan { EntryId }

const margin = "                  "

const weekdays: List<Text> = [
  "Monday", "Tuesday", "Wednesday", "Thursday", "Friday", "Saturday", "Sunday",
]

const headings: List<Text> = [
  "NEWLY EARLIER",
  "NOW ON A CLOSED DAY",
  "NEWLY DATED",
  "ADDED",
  "NOW UNDATED",
  "NOW LATER",
  "REMOVED",
  "HELD BY ORDER",
]

// Returns no lines if there should be no notice.
pub fn lines(before: Docket, after: Docket, today: Day) -> List<Text> {
  var ids = before.plan.entries.keys()
  for id, _ in after.plan.entries { _ = ids.push_unique(id) }
  ids.sort_by(id => after.date(id) else before.date(id) else Int.max_value())

  var page = List<Text>(), done = Map<EntryId, List<Text>>()
  for heading in headings {
    var section = ids.filter(id => belongs_under(heading, id, before, after))
    if heading != "ADDED" and heading != "REMOVED" {
      for id in section {
        if after.plan.marks.has(id) { done[id] = about(id, heading, before, after, today) }
      }

      section.retain(id => not done.has(id))
    }

    if section.is_empty() { continue }
    if not page.is_empty() { page.push("") }
    page.push(heading)
    for id in section { page.append(about(id, heading, before, after, today)) }
  }

  if done.is_empty() { return page }
  if not page.is_empty() { page.push("") }
  page.push("ALREADY DONE")
  for is_undated in [false, true] {
    for id in ids {
      if done.has(id) and (after.date(id) is none) == is_undated { page.extend(done[id]) }
    }
  }

  page
}

fn belongs_under(heading: Str, id: EntryId, before: Docket, after: Docket) -> Bool {
  if not before.has(id) { return heading == "ADDED" }
  if not after.has(id) { return heading == "REMOVED" }
  (was, now) = (before.date(id), after.date(id))
  match heading {
    "NEWLY EARLIER" => was is some(from) and now is some(to) and to < from
    "NOW LATER" => was is some(from) and now is some(to) and to > from
    "NEWLY DATED" => was is none and now is not none
    "NOW UNDATED" => was is not none and now is none
    "NOW ON A CLOSED DAY" => was == now
      and after.entry(id).timing is :event(some(day)) | :deadline(_, :ordered(day, _))
      and not is_closed(day, before)
      and is_closed(day, after)
    "HELD BY ORDER" => was == now
      and not belongs_under("NOW ON A CLOSED DAY", id, before, after)
      and ordered_trigger(id, before) is some(old_trigger)
      and ordered_trigger(id, after) is some(trigger)
      and trigger != old_trigger
    else => false
  }
}

fn is_closed(day: Day, docket: Docket) -> Bool {
  calendar = docket.plan.calendar
  calendar.holidays.has(day) or calendar.closed_weekdays.any(closed => closed.title == weekday(day))
}

fn ordered_trigger(id: EntryId, docket: Docket) -> (EntryId, Day?)? {
  :deadline(parent, :ordered(_, _)) = docket.entry(id).timing else return none
  (parent, date_as_trigger(parent, docket))
}

pub fn date_as_trigger(id: EntryId, docket: Docket) -> Day? {
  mark = docket.plan.marks.get(id) else return docket.date(id)
  match mark.origin {
    :due_date => docket.date(id)
    :day_done => mark.day
  }
}

fn about(id: EntryId, heading: Str, before: Docket, after: Docket, today: Day) -> List<Text> {
  (was, now) = (before.date(id), after.date(id))
  if heading == "REMOVED" {
    return [margin + name(id, before), "{margin}was {shown(was)}"]
  }

  days_moved = if was is some(from) and now is some(to) { (to - from).abs() } else { 0 }
  span = "{days_moved.with_commas()} {if days_moved == 1 { "day" } else { "days" }}"
  history: Text = match heading {
    "NEWLY EARLIER" => "was {shown(was)}, so {span} earlier"
    "NOW LATER" => "was {shown(was)}, so {span} later"
    "ADDED" => "is back on the docket"
    "NOW ON A CLOSED DAY" | "HELD BY ORDER" => "stays put"
    else => "was {shown(was)}"
  }

  ["  {shown(now).pad_end(16)}{name(id, after)}", margin + history]
    + warnings(id, after, today).map(warning => "{margin}! {warning}")
}

fn warnings(id: EntryId, docket: Docket, today: Day) -> List<Text> {
  var found = List<Text>()
  day = docket.date(id) else return found
  (timing, calendar) = (docket.entry(id).timing, docket.plan.calendar)
  if docket.plan.marks.get(id) is some(mark) {
    if day < mark.day { found.push("This was done late.") }
  } else if timing is :deadline(_, _) {
    if day == today { found.push("This is today.") }
    if day < today { found.push("This is already past.") }
  }

  if calendar.holidays.get(day) is some(holiday) {
    found.push("This is a closed day: {holiday}.")
  } else if calendar.closed_weekdays.any(closed => closed.title == weekday(day)) {
    found.push("This is a closed day: {weekday(day)}.")
  }

  :deadline(parent, :counted(rule_id) | :ordered(_, some(rule_id))) = timing else return found
  trigger = date_as_trigger(parent, docket) else return found
  (rule, title) = (docket.plan.rules[rule_id].rule, docket.entry(parent).title)
  if day != trigger or rule.count > 0 {
    if rule.way is :later and day <= trigger {
      found.push("This isn't after \"{title}\", as its rule intends.")
    }

    if rule.way is :earlier and day >= trigger {
      found.push("This isn't before \"{title}\", as its rule intends.")
    }
  }

  if timing is :deadline(_, :counted(_)) and rule.count_from(trigger, calendar) is some(counted) {
    years = [trigger, counted.landing, counted.due].map(touched => year(touched)).sorted()
    for touched in years[0]..=years[2] {
      if calendar.holidays.all((holiday, _) => year(holiday) != touched) {
        return found + ["No holidays are entered for {touched}."]
      }
    }
  }

  found
}

fn name(id: EntryId, docket: Docket) -> Text {
  entry = docket.entry(id)
  :deadline(parent, _) = entry.timing else return entry.title
  "{entry.title} ({event_title(parent, docket)})"
}

fn event_title(id: EntryId, docket: Docket) -> Text {
  :deadline(parent, _) = docket.entry(id).timing else return docket.entry(id).title
  event_title(parent, docket)
}

pub fn shown(date: Day?) -> Text {
  day = date else return "UNDATED"
  "{weekday(day)[..3]} {Date.from_day_number(day)}"
}

fn weekday(day: Day) -> Text { weekdays[Date.from_day_number(day).weekday() - 1] }

fn year(day: Day) -> Int { Date.from_day_number(day).year }
