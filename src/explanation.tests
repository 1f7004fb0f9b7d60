import ./changes { apply }
import ./samples {
  Offset, SmallCalendar, SmallRule, answer, brief, lawsuit, nearby, objections, reply, trial,
}

fn explained(docket: Docket, id: EntryId) -> List<Text> {
  explain(docket, id).map(line => line.text(docket.plan.calendar))
}

test "working days are counted back past a holiday and a weekend" {
  expect explained(lawsuit(), brief) == [
    "Hearing: Thu 2027-06-03",
    "An event, whose date was entered.",
    "",
    "Brief: Wed 2027-05-26",
    `Lead time: 5 working days before "Hearing". A closed day rolls earlier.`,
    "  Thu 2027-06-03  trigger, not counted  open",
    "  Wed 2027-06-02  day 1                 open",
    "  Tue 2027-06-01  day 2                 open",
    "  Mon 2027-05-31  skipped               closed: Memorial Day",
    "  Sun 2027-05-30  skipped               closed: Sunday",
    "  Sat 2027-05-29  skipped               closed: Saturday",
    "  Fri 2027-05-28  day 3                 open",
    "  Thu 2027-05-27  day 4                 open",
    "  Wed 2027-05-26  day 5                 open",
  ]
}

test "a chain begins at an order, and a roll is shown a day at a time" {
  lines = explained(lawsuit(), objections)
  expect lines[..2]
    == ["Exhibits: Thu 2027-05-20", "Fixed by order, so it stays put whatever else changes."]
  expect lines.last_items(3) == [
    "  Sun 2027-05-30  day 10                closed: Sunday",
    "  Mon 2027-05-31  rolled later          closed: Memorial Day",
    "  Tue 2027-06-01  rolled later          open",
  ]
}

test "an undated deadline is traced to the event that needs a date" {
  expect explained(apply(lawsuit(), :move(answer, trial)), reply) == [
    "Trial: UNDATED",
    "An event that has no date yet.",
    "",
    "Answer: UNDATED",
    `Response: 10 calendar days after "Trial", which has no date.`,
    "",
    "Reply: UNDATED",
    `Response: 10 calendar days after "Answer", which has no date.`,
  ]
}

test "the days are numbered from 1 to the rule's count" (
  small: SmallRule,
  at: Offset,
  closed: SmallCalendar,
) {
  (rule, trigger, calendar) = (small.rule(), nearby(at), closed.calendar())
  counted = rule.count_from(trigger, calendar) else panic("it's far from the calendar's ends")
  var last_number = 0
  for step in walk(rule, trigger, counted, calendar) {
    match step.role {
      :trigger => expect step.day == trigger
      :counted(number) => {
        expect number == last_number + 1
        last_number = number
      }
      :skipped => expect rule.unit is :working_days and not calendar.is_open(step.day)
      :rolled_to(way) => expect way == rule.roll and last_number == rule.count
    }
  }

  expect last_number == rule.count
}
