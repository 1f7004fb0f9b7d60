// The firm's counting rules, and how one gives a deadline from the date of its trigger.
import ./calendar { Calendar }
import ./days { Day }

pub table Way | step: Int | relation: Str {
  earlier     | -1        | "before"
  later       | 1         | "after"
}

pub table Unit  | noun: Str {
  calendar_days | "calendar day"
  working_days  | "working day"
}

// No two dates are further apart than this.
pub const max_count = 3_652_424

pub type Count = Int where 0 <= it <= max_count

// Counts `count` days from the trigger, going `way`. If the last one is closed, it goes on by
// `roll` to the first open day.
pub data Rule { count: Count, unit: Unit, way: Way, roll: Way }

// As in "10 calendar days after".
pub fn Rule.period(self) -> Text {
  "{@count.with_noun(@unit.noun, "{@unit.noun}s")} {@way.relation}"
}

pub fn Rule.text(self) -> Text { "{@period()}, rolls {@roll.name}" }

// The day where the count ends, and the day that it rolls to. They're the same if it ends on an
// open day.
pub data Counted { landing: Day, due: Day }

// Returns none if the deadline would be outside the years 0 to 9999.
pub fn Rule.count_from(self, trigger: Day, calendar: Calendar) -> Counted? {
  claim if result is some(counted) {
    lands_on(self, trigger, counted.landing, calendar)
      and rolls_to(@roll, counted.landing, counted.due, calendar)
  }

  claim every landing: Day {
    every due: Day {
      if lands_on(self, trigger, landing, calendar) and rolls_to(@roll, landing, due, calendar) {
        result is some(counted) and counted.landing == landing and counted.due == due
      }
    }
  }

  landing = try match @unit {
    :calendar_days => Day.of(trigger + @way.step * @count)
    :working_days => count_working_days(trigger, @count, @way, calendar)
  }

  Counted { landing, due: try first_open_day(landing, @roll, calendar) }
}

fn count_working_days(trigger: Day, count: Count, way: Way, calendar: Calendar) -> Day? {
  claim if result is some(day) { is_nth_open_day(day, count, way, trigger, calendar) }
  claim every day: Day {
    if is_nth_open_day(day, count, way, trigger, calendar) { result == some(day) }
  }

  proof counts_rise(trigger, way, calendar)
  var day = trigger, counted = 0
  while counted < count {
    invariant 0 <= counted <= count and distance(trigger, day, way) >= 0
    invariant counted == open_days(trigger, distance(trigger, day, way), way, calendar)
    invariant if counted == count {
      if count == 0 { day == trigger } else { calendar.is_open(day) }
    }

    day = try Day.of(day + way.step)
    if calendar.is_open(day) { counted += 1 }
  }

  day
}

fn first_open_day(start: Day, way: Way, calendar: Calendar) -> Day? {
  claim if result is some(day) { rolls_to(way, start, day, calendar) }
  claim every day: Day {
    if rolls_to(way, start, day, calendar) { result == some(day) }
  }

  var day = start
  while not calendar.is_open(day) {
    invariant is_closed_until(start, day, way, calendar)

    day = try Day.of(day + way.step)
  }

  day
}

// Postponing a trigger never brings its deadline forward, whatever the rule and the holidays.
pub proof fn postponing_never_hastens(
  rule: Rule,
  trigger: Day,
  postponed: Day,
  calendar: Calendar,
) {
  require trigger <= postponed

  claim if rule.count_from(trigger, calendar) is some(was)
      and rule.count_from(postponed, calendar) is some(now) {
    was.due <= now.due
  }

  if rule.count_from(trigger, calendar) is some(was)
      and rule.count_from(postponed, calendar) is some(now) {
    if rule.unit is :working_days and rule.count > 0 and now.landing < was.landing {
      // One count would lie inside the other, and so would find fewer open days.
      if rule.way is :later {
        split(trigger, postponed - trigger, was.landing - postponed, :later, calendar)
        split(postponed, now.landing - postponed, was.landing - now.landing, :later, calendar)
      } else {
        split(postponed, postponed - trigger, trigger - now.landing, :earlier, calendar)
        split(trigger, trigger - was.landing, was.landing - now.landing, :earlier, calendar)
      }
    }
  }
}

// What follows says what a rule means, for the claims. It shares no counting with the code above.

pub spec fn lands_on(rule: Rule, trigger: Day, landing: Day, calendar: Calendar) -> Bool {
  match rule.unit {
    :calendar_days => distance(trigger, landing, rule.way) == rule.count
    :working_days => is_nth_open_day(landing, rule.count, rule.way, trigger, calendar)
  }
}

// `due` is open, it's on the right side of `landing`, and no open day was passed to reach it.
pub spec fn rolls_to(way: Way, landing: Day, due: Day, calendar: Calendar) -> Bool {
  calendar.is_open(due)
    and distance(landing, due, way) >= 0
    and is_closed_until(landing, due, way, calendar)
}

spec fn is_closed_until(start: Day, end: Day, way: Way, calendar: Calendar) -> Bool {
  every day: Day {
    if distance(start, day, way) >= 0 and distance(day, end, way) > 0 { not calendar.is_open(day) }
  }
}

pub spec fn is_nth_open_day(day: Day, n: Int, way: Way, trigger: Day, calendar: Calendar) -> Bool {
  if n == 0 { return day == trigger }
  calendar.is_open(day) and open_days(trigger, distance(trigger, day, way), way, calendar) == n
}

// How many days it takes to get from `start` to `end` going that way. It's negative if `end` lies
// the other way.
pub spec fn distance(start: Int, end: Int, way: Way) -> Int {
  if way is :later { end - start } else { start - end }
}

// How many of the `length` days that follow the trigger, going that way, are open.
pub spec fn open_days(trigger: Int, length: Int, way: Way, calendar: Calendar) -> Int {
  claim result >= 0

  if length <= 0 { return 0 }
  last = if way is :later { trigger + length } else { trigger - length }
  is_open = Day.of(last) is some(day) and calendar.is_open(day)
  open_days(trigger, length - 1, way, calendar) + if is_open { 1 } else { 0 }
}

proof fn split(start: Int, near: Int, far: Int, way: Way, calendar: Calendar) {
  require near >= 0 and far >= 0

  claim open_days(start, near + far, way, calendar)
    == open_days(start, near, way, calendar)
      + open_days(start + way.step * near, far, way, calendar)

  if far > 0 { split(start, near, far - 1, way, calendar) }
}

// An open day is counted after every day that's nearer to the trigger.
proof fn counts_rise(trigger: Day, way: Way, calendar: Calendar) {
  claim every near: Day, far: Day {
    if distance(trigger, near, way) >= 0
        and distance(near, far, way) > 0
        and calendar.is_open(far) {
      open_days(trigger, distance(trigger, near, way), way, calendar)
        < open_days(trigger, distance(trigger, far, way), way, calendar)
    }
  } by {
    split(trigger, distance(trigger, near, way), distance(near, far, way), way, calendar)
  }
}
