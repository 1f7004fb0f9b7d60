import ./samples {
  answer, brief, counted, event, exhibits, hearing, lawsuit, lawsuit_plan, lead_rule, objections,
  on, reply, response_rule, rows, service,
}

test "each deadline is under its parent, and is counted from the parent's rolled or ordered date" {
  expect rows(lawsuit()) == [
    "Service Mon 2027-05-03",
    "  Answer Thu 2027-05-13",
    "    Reply Mon 2027-05-24",
    "Hearing Thu 2027-06-03",
    "  Brief Wed 2027-05-26",
    "  Exhibits Thu 2027-05-20 by order",
    "    Objections Tue 2027-06-01",
    "Trial UNDATED",
  ]

  var plan = lawsuit_plan()
  plan.entries[service] = event("Service", on("2027-05-05"))
  expect Docket.new(plan).date(reply) == on("2027-05-27")
}

test "an undated trigger leaves its dependents undated, down to an order" {
  var plan = lawsuit_plan()
  plan.entries[service] = event("Service", none)
  plan.entries[hearing] = event("Hearing", none)
  docket = Docket.new(plan)
  expect docket.date(each(answer, reply, brief)) is none
  expect docket.date(exhibits) == on("2027-05-20") and docket.date(objections) == on("2027-06-01")
}

test "a branch is an entry and all that's below it" {
  expect lawsuit().branch(hearing) == [hearing, brief, exhibits, objections]
  expect lawsuit().branch(brief) == [brief]
}

test "a loop or a missing parent is refused" {
  var plan = lawsuit_plan()
  plan.entries[answer] = counted("Answer", each(answer, reply, EntryId(99)), response_rule)
  expect Docket.new(plan) fails :adrift(_)
}

test "a missing rule is refused, even if it's behind an order" {
  var plan = lawsuit_plan()
  _ = plan.rules.swap_remove(lead_rule)
  expect Docket.new(plan) fails :missing_rule("Brief")
  _ = plan.entries.swap_remove(brief)
  expect Docket.new(plan) fails :missing_rule("Exhibits")
}

test "a week with no open day is refused" {
  var plan = lawsuit_plan()
  plan.calendar.closed_weekdays = Set.of(days.Weekday.all)
  expect Docket.new(plan) fails :never_open
}

test "a deadline after the year 9999 is refused" {
  var plan = lawsuit_plan()
  plan.entries[service] = event("Service", on("9999-12-15"))
  expect Docket.new(plan) fails :off_calendar("Reply")
}
