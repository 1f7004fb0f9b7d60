// Explains a date day by day.
import ./calendar { Calendar }
import ./cautions
import ./counting { Counted, Rule, Way }
import ./days { Day }
import ./docket { Docket }
import ./plan { EntryId }

pub type Role = trigger | counted(number: Int) | skipped | rolled_to(Way)
pub data Step { day: Day, role: Role }

// A count can be long, so a step is only put into words when it's shown.
pub type Line = heading(Text) | note(Text) | caution(Text) | step(Step)

// Explains each date from the nearest event or order above the entry, down to the entry itself.
pub fn explain(docket: Docket, id: EntryId) -> List<Line> {
  var chain: List<EntryId> = [id], top = id
  while docket.entry(top).timing is :deadline(parent, :counted(_)) {
    chain.push(parent)
    top = parent
  }

  var lines = List<Line>()
  for link in chain.reversed() {
    if not lines.is_empty() { lines.push(:note("")) }
    lines.push(:heading("{docket.entry(link).title}: {days.show_or_undated(docket.date(link))}"))
    lines.push(:note(summary(docket, link)))
    for sentence in cautions.all(docket, link) { lines.push(:caution(sentence)) }
    for step in steps_to(docket, link) { lines.push(:step(step)) }
  }

  lines
}

// Says in a sentence where an entry's date comes from.
pub fn summary(docket: Docket, id: EntryId) -> Text {
  match docket.entry(id).timing {
    :event(some(_)) => "An event, whose date was entered."
    :event(none) => "An event that has no date yet."
    :deadline(_, :ordered(_, _)) => "Fixed by order, so it stays put whatever else changes."
    :deadline(parent, :counted(rule_id)) => {
      (name, rule) = (docket.plan.rules[rule_id].name, docket.plan.rules[rule_id].rule)
      start = "{name}: {rule.period()} \"{docket.entry(parent).title}\""
      if docket.date(parent) is none { return "{start}, which has no date." }
      "{start}. A closed day rolls {rule.roll.name}."
    }
  }
}

// Returns no steps for a date that isn't counted.
fn steps_to(docket: Docket, id: EntryId) -> List<Step> {
  claim if docket.entry(id).timing is :deadline(parent, :counted(_))
      and docket.date(parent) is some(start) {
    result.size > 0
      and result[0].day == start
      and docket.date(id) == some(result[result.size - 1].day)
  }

  claim skips_no_day(result)

  :deadline(parent, :counted(rule_id)) = docket.entry(id).timing else return []
  trigger = docket.date(parent) else return []
  (rule, calendar) = (docket.plan.rules[rule_id].rule, docket.plan.calendar)
  counted = rule.count_from(trigger, calendar) else panic("a docket has counted this already")
  walk(rule, trigger, counted, calendar)
}

// Visits each day from the trigger to where the count lands, and then each day of the roll.
fn walk(rule: Rule, trigger: Day, counted: Counted, calendar: Calendar) -> List<Step> {
  claim result.size > 0 and result[0].day == trigger and result[result.size - 1].day == counted.due
  claim skips_no_day(result)

  var steps: List<Step> = [Step { day: trigger, role: :trigger }], day = trigger, number = 0
  while day != counted.landing {
    invariant steps.size > 0 and steps[0].day == trigger and steps[steps.size - 1].day == day

    day += rule.way.step
    if rule.unit is :calendar_days or calendar.is_open(day) {
      number += 1
      steps.push(Step { day, role: :counted(number) })
    } else {
      steps.push(Step { day, role: :skipped })
    }
  }

  while day != counted.due {
    invariant steps.size > 0 and steps[0].day == trigger and steps[steps.size - 1].day == day

    day += rule.roll.step
    steps.push(Step { day, role: :rolled_to(rule.roll) })
  }

  steps
}

spec fn skips_no_day(steps: [Step]) -> Bool {
  every i in 1..steps.size { (steps[i].day - steps[i - 1].day).abs() == 1 }
}

pub fn Line.text(self, calendar: Calendar) -> Text {
  match self {
    :heading(text) | :note(text) => text
    :caution(sentence) => "! {sentence}"
    :step(step) => {
      role: Text = match step.role {
        :trigger => "trigger, not counted"
        :counted(number) => "day {number}"
        :skipped => "skipped"
        :rolled_to(way) => "rolled {way.name}"
      }

      state = calendar.why_closed(step.day).map(reason => "closed: {reason}") else "open"
      "  {days.show(step.day)}  {role.pad_end(20)}  {state}"
    }
  }
}
