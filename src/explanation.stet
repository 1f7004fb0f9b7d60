// Explains a date day by day.
import ./calendar { Calendar }
import ./cautions
import ./counting { Counted, Rule, Way, distance, is_nth_open_day, open_days, rolls_to }
import ./days { Day }
import ./docket { Docket, starts_on }
import ./plan { EntryId }

pub type Role = trigger | counted(number: Int) | skipped | rolled_to(Way)
pub data Step { day: Day, role: Role }

// A count can be long, so a step is only put into words when it's shown.
pub type Line = heading(Text) | note(Text) | caution(Text) | step(Step)

// Explains each date from the nearest event, order or day done that the entry counts from, down to
// the entry itself.
pub fn explain(docket: Docket, id: EntryId) -> List<Line> {
  // What the clerk reads last is the date that the outline shows.
  claim if docket.entry(id).timing is :deadline(_, :counted(_)) and docket.date(id) is some(date) {
    result.last() is some(:step(step)) and step.day == date
  }

  var chain: List<EntryId> = [id], top = id, lines = List<Line>()
  while docket.entry(top).timing is :deadline(parent, :counted(_)) {
    invariant chain.first() == id

    if docket.plan.done_origin(parent) is some(day) {
      lines.push(:heading("{docket.entry(parent).title}: done {days.show(day)}"))
      lines.push(:note("This is the day done, which its dependents count from."))
      break
    }

    chain.push(parent)
    top = parent
  }

  for index, link in chain.reversed() {
    invariant if index == chain.size
        and docket.entry(id).timing is :deadline(_, :counted(_))
        and docket.date(id) is some(date) {
      lines.last() is some(:step(step)) and step.day == date
    }

    if not lines.is_empty() { lines.push(:note("")) }
    lines.push(:heading("{docket.entry(link).title}: {days.show_or_undated(docket.date(link))}"))
    lines.push(:note(summary(docket, link)))
    for sentence in cautions.all(docket, link) { lines.push(:caution(sentence)) }
    steps = steps_to(docket, link)
    for at, step in steps {
      invariant if at > 0 { lines.last() == some(:step(steps[at - 1])) }

      lines.push(:step(step))
    }
  }

  lines
}

// Says in a sentence where an entry's date comes from.
pub fn summary(docket: Docket, id: EntryId) -> Text {
  match docket.entry(id).timing {
    :event(some(_)) => "An event, whose date was entered."
    :event(none) => "An event that has no date yet."
    :deadline(_, :ordered(_, _)) => "Fixed by order, so it stays put whatever else changes."
    :deadline(parent, :counted(rule_id)) => {
      (name, rule) = (docket.plan.rules[rule_id].name, docket.plan.rules[rule_id].rule)
      start = "{name}: {rule.period()} \"{docket.entry(parent).title}\""
      if docket.trigger_date(parent) is none { return "{start}, which has no date." }
      when = if docket.plan.done_origin(parent) is none { "" } else { " was done" }
      "{start}{when}. A closed day rolls {rule.roll.name}."
    }
  }
}

// Returns no steps for a date that isn't counted.
fn steps_to(docket: Docket, id: EntryId) -> List<Step> {
  claim if docket.entry(id).timing is :deadline(parent, :counted(_))
      and starts_on(parent, docket.date(parent), docket.plan) is some(start) {
    result.size > 0
      and result[0].day == start
      and docket.date(id) == some(result[result.size - 1].day)
  }

  claim skips_no_day(result)
  claim if docket.entry(id).timing is :deadline(parent, :counted(rule))
      and starts_on(parent, docket.date(parent), docket.plan) is some(start) {
    every step in result {
      has_true_role(step, docket.plan.rules[rule].rule, start, docket.plan.calendar)
    }
  }

  :deadline(parent, :counted(rule_id)) = docket.entry(id).timing else return []
  trigger = docket.trigger_date(parent) else return []
  (rule, calendar) = (docket.plan.rules[rule_id].rule, docket.plan.calendar)
  counted = rule.count_from(trigger, calendar) else panic("a docket has counted this already")
  walk(rule, trigger, counted, calendar)
}

// Visits each day from the trigger to where the count lands, and then each day of the roll.
fn walk(rule: Rule, trigger: Day, counted: Counted, calendar: Calendar) -> List<Step> {
  proved require rolls_to(rule.roll, counted.landing, counted.due, calendar)

  claim result.size > 0 and result[0].day == trigger and result[result.size - 1].day == counted.due
  claim skips_no_day(result)
  claim every step in result { has_true_role(step, rule, trigger, calendar) }

  var steps: List<Step> = [Step { day: trigger, role: :trigger }], day = trigger, number = 0
  while day != counted.landing {
    invariant steps.size > 0 and steps[0].day == trigger and steps[steps.size - 1].day == day
    invariant distance(trigger, day, rule.way) >= 0
    invariant number
      == if rule.unit is :calendar_days {
        distance(trigger, day, rule.way)
      } else {
        open_days(trigger, distance(trigger, day, rule.way), rule.way, calendar)
      }

    day += rule.way.step
    if rule.unit is :calendar_days or calendar.is_open(day) {
      number += 1
      steps.push(Step { day, role: :counted(number) })
    } else {
      steps.push(Step { day, role: :skipped })
    }
  }

  while day != counted.due {
    invariant steps.size > 0 and steps[0].day == trigger and steps[steps.size - 1].day == day
    invariant distance(counted.landing, day, rule.roll) >= 0
      and distance(day, counted.due, rule.roll) >= 0

    day += rule.roll.step
    steps.push(Step { day, role: :rolled_to(rule.roll) })
  }

  steps
}

spec fn skips_no_day(steps: [Step]) -> Bool {
  every i in 1..steps.size { (steps[i].day - steps[i - 1].day).abs() == 1 }
}

// "Day 3" is the third that the rule counts. Only a closed day is skipped or rolled off.
spec fn has_true_role(step: Step, rule: Rule, trigger: Day, calendar: Calendar) -> Bool {
  match step.role {
    :trigger => step.day == trigger
    :counted(number) if rule.unit is :calendar_days =>
      distance(trigger, step.day, rule.way) == number
    :counted(number) => is_nth_open_day(step.day, number, rule.way, trigger, calendar)
    :skipped => rule.unit is :working_days and not calendar.is_open(step.day)
    :rolled_to(way) =>
      way == rule.roll and Day.of(step.day - way.step) is some(left) and not calendar.is_open(left)
  }
}

pub fn Line.text(self, calendar: Calendar) -> Text {
  match self {
    :heading(text) | :note(text) => text
    :caution(sentence) => "! {sentence}"
    :step(step) => {
      role: Text = match step.role {
        :trigger => "trigger, not counted"
        :counted(number) => "day {number}"
        :skipped => "skipped"
        :rolled_to(way) => "rolled {way.name}"
      }

      state = calendar.why_closed(step.day).map(reason => "closed: {reason}") else "open"
      "  {days.show(step.day)}  {role.pad_end(20)}  {state}"
    }
  }
}
