// The days on which nothing can be filed: the closed days of the week, and holidays.
import ./days { Day, Weekday }

pub data Calendar {
  closed_weekdays: Set<Weekday> = Set.of([Weekday.saturday, Weekday.sunday]),
  holidays: Map<Day, Text> = Map(),
}

pub fn Calendar.is_open(self, day: Day) -> Bool {
  not @holidays.has(day) and not @closed_weekdays.has(days.weekday(day))
}

// Returns the holiday's name or the day of the week, or none if the day is open.
pub fn Calendar.why_closed(self, day: Day) -> Text? {
  claim (result is none) == @is_open(day)

  if @holidays.get(day) is some(name) { return name }
  weekday = days.weekday(day)
  if @closed_weekdays.has(weekday) { weekday.title } else { none }
}

pub fn Calendar.toggle(edit self, weekday: Weekday) {
  if @closed_weekdays.has(weekday) {
    @closed_weekdays.retain(closed => closed != weekday)
  } else {
    @closed_weekdays.add(weekday)
  }
}
