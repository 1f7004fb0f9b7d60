import ./model_notice { date_as_trigger }
import ./random_changes
import ./samples {
  Offset, SmallCalendar, SmallRule, answer, applied, brief, done_on, lawsuit, nearby, objections,
  on, reply, trial,
}

fn explained(docket: Docket, id: EntryId) -> List<Text> {
  explain(docket, id).map(line => line.text(docket.plan.calendar))
}

test "working days are counted back past a holiday and a weekend" {
  expect explained(lawsuit(), brief) == [
    "Hearing: Thu 2027-06-03",
    "An event, whose date was entered.",
    "",
    "Brief: Wed 2027-05-26",
    `Lead time: 5 working days before "Hearing". A closed day rolls earlier.`,
    "  Thu 2027-06-03  trigger, not counted  open",
    "  Wed 2027-06-02  day 1                 open",
    "  Tue 2027-06-01  day 2                 open",
    "  Mon 2027-05-31  skipped               closed: Memorial Day",
    "  Sun 2027-05-30  skipped               closed: Sunday",
    "  Sat 2027-05-29  skipped               closed: Saturday",
    "  Fri 2027-05-28  day 3                 open",
    "  Thu 2027-05-27  day 4                 open",
    "  Wed 2027-05-26  day 5                 open",
  ]
}

test "a chain begins at an order, and a roll is shown a day at a time" {
  lines = explained(lawsuit(), objections)
  expect lines[..2]
    == ["Exhibits: Thu 2027-05-20", "Fixed by order, so it stays put whatever else changes."]
  expect lines.last_items(3) == [
    "  Sun 2027-05-30  day 10                closed: Sunday",
    "  Mon 2027-05-31  rolled later          closed: Memorial Day",
    "  Tue 2027-06-01  rolled later          open",
  ]
}

test "an undated deadline is traced to the event that needs a date" {
  expect explained(applied(lawsuit(), :move(answer, trial)), reply) == [
    "Trial: UNDATED",
    "An event that has no date yet.",
    "",
    "Answer: UNDATED",
    `Response: 10 calendar days after "Trial", which has no date.`,
    "",
    "Reply: UNDATED",
    `Response: 10 calendar days after "Answer", which has no date.`,
  ]
}

test "each link of a chain is explained in turn, with its cautions" {
  docket =
    applied(applied(lawsuit(), :put_holiday(on("2027-05-20"), "Storm")), :move(answer, objections))
  lines = explained(docket, reply)
  expect lines[2] == "! This is a closed day: Storm."
  expect explain(docket, reply).filter(line => line is :heading(_)) == [
    :heading("Exhibits: Thu 2027-05-20"),
    :heading("Objections: Tue 2027-06-01"),
    :heading("Answer: Fri 2027-06-11"),
    :heading("Reply: Mon 2027-06-21"),
  ]
}

test "a chain begins at a day done, though that deadline is undated" {
  docket = applied(
    applied(lawsuit(), :move(answer, trial)),
    :put_mark(answer, done_on("2027-05-01", :day_done)),
  )
  expect explained(docket, reply)[..6] == [
    "Answer: done Sat 2027-05-01",
    "This is the day done, which its dependents count from.",
    "",
    "Reply: Tue 2027-05-11",
    `Response: 10 calendar days after "Answer" was done. A closed day rolls later.`,
    "  Sat 2027-05-01  trigger, not counted  closed: Saturday",
  ]
}

test "the days are numbered from 1 to the rule's count" (
  small: SmallRule,
  at: Offset,
  closed: SmallCalendar,
) {
  (rule, trigger, calendar) = (small.rule(), nearby(at), closed.calendar())
  counted = rule.count_from(trigger, calendar) else panic("it's far from the calendar's ends")
  var last_number = 0
  for step in walk(rule, trigger, counted, calendar) {
    match step.role {
      :trigger => expect step.day == trigger
      :counted(number) => {
        expect number == last_number + 1
        last_number = number
      }
      :skipped => expect rule.unit is :working_days and not calendar.is_open(step.day)
      :rolled_to(way) => expect way == rule.roll and last_number == rule.count
    }
  }

  expect last_number == rule.count
}

test "every day of a chain is shown, from each trigger's date to its deadline's" (
  changes: List<random_changes.Step>,
  row: u8,
) {
  var docket = lawsuit()
  for step in changes.first_items(20) {
    docket = applied(docket, step.change(docket) else continue) catch _ { continue }
  }

  if docket.outline.is_empty() { return }
  id = docket.outline[Int(row) % docket.outline.size]
  links = explain(docket, id).split_where(line => line == :note(""))
  var link = id, is_day_done = false
  for lines in reverse links {
    shown = lines.filter(line => line is :step(_)).map(line => {
      on(line.text(docket.plan.calendar).words().get(1) else panic("it has a date"))
    })

    expect lines[1].text(docket.plan.calendar).contains("the day done") == is_day_done
    (false, :deadline(parent, :counted(_))) = (is_day_done, docket.entry(link).timing) else {
      expect shown.is_empty() and lines == links[0]
      return
    }

    expect shown.first() == date_as_trigger(parent, docket) and shown.last() == docket.date(link)
    for at in 1..shown.size { expect (shown[at] - shown[at - 1]).abs() == 1 }
    (link, is_day_done) = (parent, docket.mark(parent)?.origin == :day_done)
  }

  panic("it didn't begin at an event, an order or a day done")
}
