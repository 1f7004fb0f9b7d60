// The words of a change notice.
import ./cautions
import ./changes { Change }
import ./days { Day }
import ./docket { Docket, is_due_if_dated }
import ./printing
import ./shifts { Effect, Shift }

// What's said about an entry lines up below its name.
const indent = " ".repeat(18)
const caution_mark = "{indent}! "

// A notice is kept as it was worded, since the docket that it describes moves on.
pub data Notice { issued: Day, cause: Text, lines: List<Text> }

// Returns none if no date was affected.
pub fn draft(cause: Str, before: Docket, after: Docket, today: Day) -> Notice? {
  spec affected = shifts.between(before, after)
  claim (result is none) == affected.is_empty()
  claim if result is some(notice) { notice.issued == today and notice.cause == cause }
  claim if result is some(notice) {
    notice.lines == laid_out(affected, affected.map(shift => item(shift, before, after, today)))
  }

  listed = shifts.between(before, after)
  if listed.is_empty() { return none }

  items = listed.map(shift => item(shift, before, after, today))
  var lines = List<Text>()
  for index, shift in listed {
    invariant lines == laid_out(listed[..index], items)

    if index == 0 or listed[index - 1].heading() != shift.heading() {
      if index > 0 { lines.push("") }
      lines.push(shift.heading())
    }

    lines.extend(items[index])
  }

  Notice { issued: today, cause, lines }
}

// Each shift's item in turn, with a heading over each section, and no other lines but blank ones.
spec fn laid_out(listed: [Shift], items: [List<Text>]) -> [Text] {
  shift = listed.last() else return []
  (above, own) = (listed[..listed.size - 1], items.get(listed.size - 1) else [])
  previous = above.last() else return [shift.heading()] + own
  if previous.heading() == shift.heading() { return laid_out(above, items) + own }
  laid_out(above, items) + ["", shift.heading()] + own
}

// The lines about one entry.
fn item(shift: Shift, before: Docket, after: Docket, today: Day) -> List<Text> {
  claim result.size >= 2

  // The first line has the entry's name and its new date, and the second has its old one.
  claim if shift.effect is :removed {
    result[0].ends_with(before.full_title(shift.id))
  } else {
    result[0].starts_with("  {days.show_or_undated(shift.now)}")
      and result[0].ends_with(after.full_title(shift.id))
  }

  claim if shift.effect is not :added | :closed | :held {
    result[1].starts_with("{indent}was {days.show_or_undated(shift.was)}")
  }

  // No open deadline lands on today or in the past without a warning, ahead of any other.
  claim if is_due_if_dated(shift.id, shift.now, after, today) {
    result.get(2)
      == if shift.now == today {
        "{caution_mark}This is today."
      } else {
        "{caution_mark}This is already past."
      }
  }

  name = (if shift.effect is :removed { before } else { after }).full_title(shift.id)
  now: Text = if shift.effect is :removed { "" } else { days.show_or_undated(shift.now) }
  ["  {now}".pad_end(indent.size) + name, indent + history(shift)]
    + warnings(shift, after, today).map(sentence => "{caution_mark}{sentence}")
}

fn history(shift: Shift) -> Text {
  match (shift.effect, shift.was, shift.now) {
    (:added, _, _) => "is back on the docket"
    (:closed | :held, _, _) => "stays put"
    (_, some(was), some(now)) => {
      way = if now < was { "earlier" } else { "later" }
      "was {days.show(was)}, so {(now - was).abs().with_noun("day", "days")} {way}"
    }
    else => "was {days.show_or_undated(shift.was)}"
  }
}

fn warnings(shift: Shift, after: Docket, today: Day) -> List<Text> {
  // Unless it's done, only a deadline that's today or past gets a warning on top of its cautions.
  claim if shift.now is some(day)
      and not after.is_done(shift.id)
      and (day > today or after.entry(shift.id).timing is :event(_)) {
    result == cautions.all(after, shift.id)
  }

  // A done one is warned of only as late, and just when its date is before the day done.
  claim if shift.now is not none and after.mark(shift.id) is some(mark) {
    if after.date(shift.id) is some(day) and day < mark.day {
      result.first() == "This was done late." and result[1..] == cautions.all(after, shift.id)
    } else {
      result == cautions.all(after, shift.id)
    }
  }

  if shift.now is none { return [] }
  var found = cautions.all(after, shift.id)
  if after.is_done(shift.id) {
    if after.was_done_late(shift.id) { found.insert(0, "This was done late.") }
  } else if cautions.already_due(after.entry(shift.id), shift.now, today) is some(sentence) {
    found.insert(0, sentence)
  }

  found
}

pub fn is_heading(line: Str) -> Bool {
  line == shifts.done_heading or Effect.all.any(effect => effect.heading == line)
}

pub fn is_caution(line: Str) -> Bool { line.starts_with(caution_mark) }

// Splits a line about an entry at the column of names. Returns none for any other line.
pub fn columns(line: Str) -> (Str, Str)? {
  if not line.starts_with("  ") { return none }
  date = line.first_bytes(indent.size)
  (date, line[date.size..])
}

pub fn Notice.title(self, number: Int) -> Text { "Change notice {number}, {days.show(@issued)}" }

pub fn Notice.printed(self, number: Int) -> Text {
  printing.page([@title(number), @cause, ""] + @lines)
}

// Says what a change does to this docket.
pub fn cause(before: Docket, change: Change) -> Text {
  match change {
    :add_entry(entry) => "Added \"{entry.title}\"."
    :edit_entry(id, entry) => {
      was = before.entry(id)
      if entry.timing is :event(date) and entry.timing != was.timing {
        return "Set \"{entry.title}\" to {days.show_or_undated(date)}."
      }

      if entry.ordered_day() == was.ordered_day() { return "Edited \"{entry.title}\"." }
      day = entry.ordered_day() else return "Lifted the order on \"{entry.title}\"."
      "Fixed \"{entry.title}\" by order at {days.show(day)}."
    }
    :copy_event(made) => "Copied \"{before.entry(made.original).title}\" as \"{made.title}\"."
    :move(id, onto) => "Moved \"{before.entry(id).title}\" under \"{before.entry(onto).title}\"."
    :remove_entry(id) => "Removed \"{before.entry(id).title}\"."
    :put_mark(id, mark) => {
      marked = "Marked \"{before.entry(id).title}\" done on {days.show(mark.day)}."
      if mark.origin is :due_date { marked } else { "{marked} Its dependents count from that day." }
    }
    :remove_mark(id) if before.is_done(id) => "Reopened \"{before.entry(id).title}\"."
    :remove_mark(id) => "Left \"{before.entry(id).title}\" open."
    :put_rule(_, named) => "Set the rule \"{named.name}\" to {named.rule.text()}."
    :remove_rule(id) => "Removed the rule \"{before.plan.rules[id].name}\"."
    :put_holiday(day, name) => "Made {days.show(day)} a holiday: {name}."
    :remove_holiday(day) => "Removed the holiday on {days.show(day)}."
    :toggle_weekday(weekday) => {
      verb = if before.plan.calendar.closed_weekdays.has(weekday) { "Opened" } else { "Closed" }
      "{verb} {weekday.title}s."
    }
  }
}
