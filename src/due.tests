import ./model_due
import ./random_changes { Step }
import ./samples {
  Offset, applied, brief, briefing, event, exhibits, hearing, lawsuit, nearby, on, opposition,
  reply, service, transcript, trial,
}

fn headed(docket: Docket, today: Day) -> List<(Text, EntryId)> {
  list(docket, today).map(row => ("{row.section.heading}", row.id))
}

test "the fourteenth day after today is in the next 14, and a past event isn't listed" {
  expect headed(briefing(), on("2027-01-07")) == [
    ("OVERDUE", brief),
    ("TODAY", opposition),
    ("NEXT 14 DAYS", reply),
    ("NEXT 14 DAYS", hearing),
    ("LATER", transcript),
    ("UNDATED", trial),
    ("UNDATED", exhibits),
  ]
}

test "an event is listed until its day is over" {
  expect headed(briefing(), on("2027-01-21")).has(("TODAY", hearing))
  expect list(briefing(), on("2027-01-22")).all(row => row.id != hearing)
}

test "ties are in the outline's order, and not the order that they were entered" {
  tied = applied(
    applied(briefing(), :move(exhibits, opposition)),
    :edit_entry(hearing, event("Hearing", on("2027-01-18"))),
  )
  expect list(tied, on("2027-01-07")).map(row => row.id)[2..5] == [reply, exhibits, hearing]
}

test "the list is right at the calendar's ends, and for an empty docket" {
  today = on(each("0000-01-01", "9999-12-31"))
  docket = applied(briefing(), :edit_entry(hearing, event("Hearing", on("9999-12-31"))))
  expect headed(docket, today) == model_due.rows(docket, today)
  expect list(Docket.empty(), today).is_empty()
}

test "after any changes, the list is what a plain version gives" (steps: List<Step>, at: Offset) {
  var docket = applied(lawsuit(), :edit_entry(service, event("Service", nearby(3))))
  docket = applied(docket, :edit_entry(hearing, event("Hearing", nearby(28))))
  for step in steps.first_items(20) {
    docket = applied(docket, step.change(docket) else continue) catch _ { continue }
    expect headed(docket, nearby(at)) == model_due.rows(docket, nearby(at))
  }
}

test "a printed row has the outline's mark and its cautions, and no control characters" {
  stormy = applied(briefing(), :put_holiday(on("2027-01-05"), "Storm\x1b[2J"))
  page = printed(applied(stormy, :remove_holiday(on("2026-12-25"))), on("2027-01-07"))
  expect page.lines()[2..9] == [
    "OVERDUE",
    "  Tue 2027-01-05 !  Brief (Hearing)",
    "                    ! This is a closed day: Storm\u{FFFD}[2J.",
    "",
    "TODAY",
    "  Thu 2027-01-07    Opposition (Served)",
    "                    ! No holidays are entered for 2026.",
  ]
}

test "an empty list is printed too" {
  expect printed(Docket.empty(), on("2027-01-07"))
    == "Due list, Thu 2027-01-07\n\nNothing is due.\n"
}

test "an alert counts the deadlines that are overdue or due today, and no event" {
  (today, expected) = each(
    ("2027-01-04", none),
    ("2027-01-05", some("0 overdue, 1 due today.")),
    ("2027-01-06", some("1 overdue, 0 due today.")),
    ("2027-01-21", some("3 overdue, 0 due today.")),
    ("2026-12-28", none),
  )
  expect alert(briefing(), on(today)) == expected
}
