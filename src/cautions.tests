import ./counting { Rule }
import ./plan { NamedRule }
import ./samples {
  answer, applied, brief, done_on, event, exhibits, hearing, lawsuit, lead_rule, on, reply,
  response_rule, service,
}

test "an ordinary docket has no cautions" {
  for id in lawsuit().outline { expect all(lawsuit(), id).is_empty() }
}

test "an order for a closed day is flagged" {
  docket = applied(lawsuit(), :put_holiday(on("2027-05-20"), "Storm"))
  expect all(docket, exhibits) == ["This is a closed day: Storm."]
}

test "an order that the hearing has overtaken is flagged" {
  docket =
    applied(lawsuit(), :edit_entry(hearing, event("Hearing", on(each("2027-05-19", "2027-05-20")))))
  expect all(docket, exhibits) == [`This isn't before "Hearing", as its rule intends.`]
}

test "a roll onto the trigger is obeyed and flagged, unless the rule counts no days" {
  count = each(0, 1)
  rule = Rule { count, unit: :calendar_days, way: :earlier, roll: :later }
  on_monday = applied(lawsuit(), :edit_entry(hearing, event("Hearing", on("2027-06-07"))))
  docket = applied(on_monday, :put_rule(lead_rule, NamedRule { name: "Eve", rule }))
  expect docket.date(brief) == on("2027-06-07") and oddities(docket, brief).size == count
}

test "a count that reaches a year with no holidays says so" {
  docket = applied(lawsuit(), :edit_entry(service, event("Service", on("2027-12-13"))))
  expect all(docket, answer).is_empty()
  expect all(docket, reply) == ["No holidays are entered for 2028."]
}

test "a count that lands in such a year says so, even if it rolls back out of it" {
  rule = Rule { count: 10, unit: :calendar_days, way: :later, roll: :earlier }
  served = applied(lawsuit(), :edit_entry(service, event("Service", on("2027-12-22"))))
  docket = applied(served, :put_rule(response_rule, NamedRule { name: "Response", rule }))
  expect docket.date(answer) == on("2027-12-31")
  expect all(docket, answer) == ["No holidays are entered for 2028."]
}

test "a count back from such a year says so, and an order doesn't" {
  docket = applied(lawsuit(), :edit_entry(hearing, event("Hearing", on("2028-01-04"))))
  expect all(docket, brief) == ["No holidays are entered for 2028."]
  expect all(docket, exhibits).is_empty() and all(docket, hearing).is_empty()
}

test "cautions go by the day done, if that's what the dependents count from" {
  docket = applied(lawsuit(), :put_mark(answer, done_on("2026-12-30", :day_done)))
  expect all(docket, reply) == ["No holidays are entered for 2026."]

  rehung = applied(lawsuit(), :move(exhibits, brief))
  expect all(applied(rehung, :put_mark(brief, done_on("2027-05-20"))), exhibits).is_empty()
  expect all(applied(rehung, :put_mark(brief, done_on("2027-05-20", :day_done))), exhibits)
    == [`This isn't before "Brief", as its rule intends.`]
}
