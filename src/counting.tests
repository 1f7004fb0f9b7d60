import time
import ./samples {
  Offset, SmallCalendar, SmallRule, five_working_days_before, nearby, on, ten_days_after,
  with_memorial_day,
}

fn due(rule: Rule, trigger: Str) -> Text? {
  days.plain((try rule.count_from(on(trigger), with_memorial_day())).due)
}

test "ten days after service doesn't count the day of service" {
  expect due(ten_days_after, "2027-03-01") == "2027-03-11"
}

test "five working days before a hearing skips the weekend and the holiday" {
  expect due(five_working_days_before, "2027-06-03") == "2027-05-26"
}

test "a closed day rolls the rule's own way, whichever way it counted" {
  expect due(ten_days_after, "2027-05-19") == "2027-06-01"
  expect due(Rule { ..ten_days_after, roll: :earlier }, "2027-05-21") == "2027-05-28"
  expect due(Rule { ..ten_days_after, way: :earlier }, "2027-06-08") == "2027-06-01"
}

test "a count of zero is the trigger's own day, and rolls if that's closed" {
  same_day = Rule { count: 0, unit: each(Unit.all), way: each(Way.all), roll: :later }
  expect due(same_day, "2027-05-28") == "2027-05-28" and due(same_day, "2027-05-29") == "2027-06-01"
}

test "there's no deadline beyond either end of the calendar" {
  expect due(ten_days_after, "9999-12-21") == "9999-12-31"
  expect due(ten_days_after, "9999-12-22") is none
  expect due(five_working_days_before, "0000-01-05") is none
  expect due(Rule { ..ten_days_after, count: 0, roll: :earlier }, "0000-01-01") is none
  expect on("0000-01-01") + max_count == on("9999-12-31")
}

expect ten_days_after.text() == "10 calendar days after, rolls later"
expect Rule { ..five_working_days_before, count: 1 }.period() == "1 working day before"

// Looks the deadline up in a list of all the open days, as on a wall calendar.
fn model_due(rule: Rule, trigger: Day, calendar: Calendar) -> Int? {
  first = time.Date.from_day_number(trigger - 250)
  open = first.through(time.Date.from_day_number(trigger + 250))
    .filter(date => calendar.closed_weekdays.all(closed => Int(closed) + 1 != date.weekday()))
    .map(date => date.day_number())
    .filter(day => not calendar.holidays.has(day))

  if rule.unit is :working_days and rule.count > 0 {
    return match rule.way {
      :later => open.filter(day => day > trigger)[rule.count - 1]
      :earlier => open.filter(day => day < trigger).reversed()[rule.count - 1]
    }
  }

  landing = if rule.way is :later { trigger + rule.count } else { trigger - rule.count }
  match rule.roll {
    :later => try open.filter(day => day >= landing).min()
    :earlier => try open.filter(day => day <= landing).max()
  }
}

test "counting agrees with a wall calendar" (small: SmallRule, at: Offset, closed: SmallCalendar) {
  (rule, trigger, calendar) = (small.rule(), nearby(at), closed.calendar())
  counted = rule.count_from(trigger, calendar) else panic("it's far from the calendar's ends")
  expect model_due(rule, trigger, calendar) == counted.due
}
