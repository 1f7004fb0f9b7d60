// Values that several modules' tests share.
import time
import ./calendar { Calendar }
import ./counting { Rule, Unit, Way }
import ./days { Day, Weekday }

pub fn on(date: Str) -> Day {
  (time.Date.parse(date) else panic("not a date: {date}")).day_number()
}

// Weekends are closed, and so is Monday 2027-05-31.
pub fn with_memorial_day() -> Calendar {
  Calendar { holidays: Map.of_pairs([(on("2027-05-31"), "Memorial Day")]) }
}

pub const ten_days_after = Rule { count: 10, unit: :calendar_days, way: :later, roll: :later }

pub const five_working_days_before = Rule {
  count: 5,
  unit: :working_days,
  way: :earlier,
  roll: :earlier,
}

// Generated days lie close together, so that triggers and holidays meet.
pub type Offset = Int where 0 <= it < 40
pub type SmallCount = Int where 0 <= it <= 20

pub fn nearby(offset: Offset) -> Day { on("2027-12-10") + offset }

pub data SmallRule { count: SmallCount, unit: Unit, way: Way, roll: Way }

pub fn SmallRule.rule(self) -> Rule { Rule { count: @count, unit: @unit, way: @way, roll: @roll } }

pub data SmallCalendar { open: Weekday, closed: List<Weekday>, holidays: List<Offset> }

pub fn SmallCalendar.calendar(self) -> Calendar {
  Calendar {
    closed_weekdays: Set.of(@closed.filter(weekday => weekday != @open)),
    holidays: Map.of(@holidays, offset => (nearby(offset), "Holiday {offset}")),
  }
}
