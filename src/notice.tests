import ./model_notice
import ./plan { Entry }
import ./random_changes { Step }
import ./samples {
  Offset, answer, applied, brief, counted, done_on, event, exhibits, hearing, lawsuit, lead_rule,
  nearby, on, response_rule, service, trial,
}

fn notice_of(change: Change, today: Str = "2027-05-01") -> Notice? {
  after = applied(lawsuit(), change) catch e { panic("{e.message()}") }
  draft(cause(lawsuit(), change), lawsuit(), after, on(today))
}

test "a hearing that's brought forward" {
  notice = notice_of(:edit_entry(hearing, event("Hearing", on("2027-05-20"))), "2027-05-14")
  expect notice.map(found => found.printed(3)) == """
    Change notice 3, Fri 2027-05-14
    Set "Hearing" to Thu 2027-05-20.

    NEWLY EARLIER
      Thu 2027-05-13  Brief (Hearing)
                      was Wed 2027-05-26, so 13 days earlier
                      ! This is already past.
      Thu 2027-05-20  Hearing
                      was Thu 2027-06-03, so 14 days earlier

    HELD BY ORDER
      Thu 2027-05-20  Exhibits (Hearing)
                      stays put
                      ! This isn't before "Hearing", as its rule intends.

    """
}

test "deadlines that are delayed, undated or removed" {
  expect notice_of(:put_holiday(on("2027-05-24"), "Storm"))?.lines == [
    "NOW LATER",
    "  Tue 2027-05-25  Reply (Service)",
    "{indent}was Mon 2027-05-24, so 1 day later",
  ]
  expect notice_of(:move(brief, trial))?.lines
    == ["NOW UNDATED", "  UNDATED         Brief (Trial)", "{indent}was Wed 2027-05-26"]
  expect notice_of(:remove_entry(brief))?.lines
    == ["REMOVED", "                  Brief (Hearing)", "{indent}was Wed 2027-05-26"]
}

test "a deadline that moves to today or before it has a warning, and its event has none" {
  (today, warning) = each(
    ("2027-05-13", List<Text>()),
    ("2027-05-14", ["{caution_mark}This is today."]),
    ("2027-05-15", ["{caution_mark}This is already past."]),
  )
  notice = notice_of(:edit_entry(service, event("Service", on("2027-05-04"))), today)
  expect notice?.lines
    == [
      "NOW LATER",
      "  Tue 2027-05-04  Service",
      "{indent}was Mon 2027-05-03, so 1 day later",
      "  Fri 2027-05-14  Answer (Service)",
      "{indent}was Thu 2027-05-13, so 1 day later",
    ] + warning
}

test "there's no notice if no date is affected" {
  expect notice_of(:put_holiday(on("2027-12-24"), "Christmas Eve")) is none
  expect notice_of(:edit_entry(service, event("Served", on("2027-05-03")))) is none
}

test "a cause names what was done" {
  order = Entry { title: "Brief", timing: :deadline(hearing, :ordered(on("2027-05-21"), none)) }
  expect cause(lawsuit(), :edit_entry(brief, order)) == `Fixed "Brief" by order at Fri 2027-05-21.`
  expect cause(lawsuit(), :edit_entry(exhibits, counted("Exhibits", hearing, lead_rule)))
    == `Lifted the order on "Exhibits".`
  expect cause(lawsuit(), :move(answer, hearing)) == `Moved "Answer" under "Hearing".`
  marking: Change = :put_mark(brief, done_on("2027-05-01"))
  expect cause(lawsuit(), marking) == `Marked "Brief" done on Sat 2027-05-01.`
  expect cause(applied(lawsuit(), marking), :remove_mark(brief)) == `Reopened "Brief".`
  expect cause(lawsuit(), :remove_mark(brief)) == `Left "Brief" open.`
  expect cause(lawsuit(), :toggle_weekday(:saturday)) == "Opened Saturdays."
  expect cause(lawsuit(), :edit_entry(hearing, event("Hearing", none)))
    == `Set "Hearing" to UNDATED.`
  expect cause(lawsuit(), :edit_entry(brief, counted("Brief", hearing, response_rule)))
    == `Edited "Brief".`
  expect cause(lawsuit(), :put_holiday(on("2027-05-13"), "Storm"))
    == "Made Thu 2027-05-13 a holiday: Storm."
  expect cause(lawsuit(), :remove_holiday(on("2027-05-31")))
    == "Removed the holiday on Mon 2027-05-31."
  expect cause(lawsuit(), :put_rule(lead_rule, lawsuit().plan.rules[response_rule]))
    == `Set the rule "Response" to 10 calendar days after, rolls later.`
  expect cause(lawsuit(), :remove_rule(lead_rule)) == `Removed the rule "Lead time".`
}

test "a title can't send commands to a terminal" {
  notice = notice_of(:edit_entry(service, event("\x1b[2J", none))) else panic("dates were lost")
  expect not notice.printed(1).contains("\x1b")
}

test "a change and its undoing print the lines that a plain version gives" (
  steps: List<Step>,
  at: Offset,
) {
  // Both events begin among the generated days, so that holidays and today meet their deadlines.
  var docket = applied(lawsuit(), :edit_entry(service, event("Service", nearby(3))))
  docket = applied(docket, :edit_entry(hearing, event("Hearing", nearby(28))))
  for step in steps.first_items(20) {
    changed = applied(docket, step.change(docket) else continue) catch _ { continue }
    expect_plain_lines(docket, changed, nearby(at))
    expect_plain_lines(changed, docket, nearby(at))
    docket = changed
  }
}

fn expect_plain_lines(before: Docket, after: Docket, today: Day) {
  expected = model_notice.lines(before, after, today)
  heading = "Change notice 7, {model_notice.shown(today)}\nA cause.\n\n"
  printed = draft("A cause.", before, after, today).map(notice => notice.printed(7))
  expect printed
    == if expected.is_empty() { none } else { some("{heading}{expected.join("\n")}\n") }
}
