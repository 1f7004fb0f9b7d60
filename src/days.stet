// Days as numbers, so that counting them is arithmetic.
import time

// Day 0 is January 1, 1970. The range is the years 0 to 9999.
pub type Day = time.DayNumber

pub table Weekday | title: Str {
  monday          | "Monday"
  tuesday         | "Tuesday"
  wednesday       | "Wednesday"
  thursday        | "Thursday"
  friday          | "Friday"
  saturday        | "Saturday"
  sunday          | "Sunday"
}

// Day 0 was a Thursday.
pub fn weekday(day: Day) -> Weekday { Weekday.all[(day + 3).floor_mod(7)] }

pub fn year(day: Day) -> Int { time.Date.from_day_number(day).year }

// Writes a day as it's typed: 2027-03-01.
pub fn plain(day: Day) -> Text { "{time.Date.from_day_number(day)}" }

// Writes a day as it's shown: Mon 2027-03-01.
pub fn show(day: Day) -> Text { "{weekday(day).title.first_bytes(3)} {plain(day)}" }

pub fn show_or_undated(date: Day?) -> Text {
  if date is some(day) { show(day) } else { "UNDATED" }
}

// Reads 2027-03-01, or a date and a number of calendar days to shift it by, as in 2027-03-01 +14.
pub fn parse(text: Str) -> Day? {
  typed = text.trim()
  written = typed.first_bytes("2027-03-01".size)
  day = (try time.Date.parse(written)).day_number()
  shift = typed[written.size..].trim()
  if shift.is_empty() { return day }
  if not (shift.starts_with("+") or shift.starts_with("-")) { return none }
  Day.of(try Int(day).checked_add(try shift.to_int()))
}

pub proof fn weekdays_follow_the_calendar(day: Day) {
  claim Int(weekday(day)) + 1 == time.Date.from_day_number(day).weekday()
}

pub proof fn a_day_reads_back(day: Day) { claim parse(plain(day)) == some(day) }
