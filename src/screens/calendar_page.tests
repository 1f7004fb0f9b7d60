import system { FakeDisk }
import /src/clerk { Clerk, down, margin, message, saved_docket }
import /src/days { Day }
import /src/docket { Docket }
import /src/samples { answer, brief, hearing, lawsuit, matters, motion, on, reply }

with Fs, Disk, FileInfo, FileControl = FakeDisk.new()

test "holidays are listed by date, whatever order they're entered in" {
  var clerk = Clerk(lawsuit())
  lines = clerk.press("3aNew Year's Day\t2027-01-01\r").lines().map(line => "{line}")
  expect lines[2].contains("Fri 2027-01-01 New Year's Day") and lines[3].contains("Memorial Day")
}

test "adding or removing a holiday recounts the docket" {
  var adding = Clerk(lawsuit())
  _ = adding.press("3aStorm\t2027-05-13\r")
  expect saved_docket().date(answer) == on("2027-05-14")

  var removing = Clerk(lawsuit())
  _ = removing.press("3x")
  expect saved_docket().date(brief) == on("2027-05-27")
}

test "x removes the selected holiday, whatever order they were entered in" {
  row = each(0..3)
  var clerk = Clerk(lawsuit())
  _ = clerk.press("3aChristmas Eve\t2027-12-24\raNew Year's Day\t2027-01-01\r{down.repeat(row)}x")
  var left: List<Day> = [on("2027-01-01"), on("2027-05-31"), on("2027-12-24")]
  _ = left.remove(row)
  expect saved_docket().plan.calendar.holidays.keys().sorted() == left
}

test "Space opens or closes the selected day of the week" {
  weekday = each(Weekday.all)
  var clerk = Clerk(lawsuit())
  _ = clerk.press("3\t{down.repeat(Int(weekday))} ")
  (was, now) = (lawsuit().plan.calendar, saved_docket().plan.calendar)
  expect Weekday.all.filter(day => was.closed_weekdays.has(day) != now.closed_weekdays.has(day))
    == [weekday]
}

test "closing a day of the week recounts the docket, and saves it" {
  var clerk = Clerk(lawsuit())
  _ = clerk.press("3\t ")
  expect saved_docket().date(reply) == on("2027-05-25")
}

test "a holiday needs a date" {
  var clerk = Clerk(lawsuit())
  expect clerk.press("3aStorm\r").contains("That isn't a date.")
}

test "the last open day of the week can't be closed" {
  var plan = lawsuit().plan
  plan.calendar.closed_weekdays = Set.of(Weekday.all.filter(weekday => weekday is not :tuesday))
  var clerk = Clerk(Docket.new(plan))
  expect clerk.press("3\t{down} ").contains("At least one day of the week has to be open.")
}

fn hearing_and_brief_closed(reason: Str) -> List<Text> {
  [
    "NOW ON A CLOSED DAY",
    "  Thu 2027-06-03  Hearing",
    "{margin}stays put",
    "{margin}! This is a closed day: {reason}.",
    "  Thu 2027-06-03  Brief (Hearing)",
    "{margin}stays put",
    "{margin}! This is a closed day: {reason}.",
  ]
}

test "a holiday on the day of a hearing and an order issues a notice, and so does an undo that brings it back" {
  var clerk = Clerk.in_january(motion())
  expected = hearing_and_brief_closed("Court closed")
  expect clerk.press("3aCourt closed\t2027-06-03\r").contains("NOW ON A CLOSED DAY")
  expect clerk.notice() == expected
  [first] = copy clerk.app.notices() else panic("there should be one notice")
  expect [hearing, brief].all(id => saved_docket().date(id) == on("2027-06-03"))

  expect clerk.press("\r{down}x").contains("Removed the holiday on Thu 2027-06-03.")
  expect clerk.app.notices() == [first]
  _ = clerk.press("u")
  expect clerk.notice() == expected
    and clerk.app.notices().size == 2
    and clerk.app.notices()[0] == first
}

test "an order whose day closes while its trigger moves is listed once, ahead of the later dates" {
  var clerk = Clerk.in_january(motion())
  _ = clerk.press("{down}aSurreply\t\t2027-06-14\r3aStorm\t2027-06-14\r")
  expect clerk.app.notices().size == 1
  expect clerk.notice() == [
    "NOW ON A CLOSED DAY",
    "  Mon 2027-06-14  Surreply (Hearing)",
    "{margin}stays put",
    "{margin}! This is a closed day: Storm.",
    "",
    "NOW LATER",
    "  Tue 2027-06-15  Reply (Hearing)",
    "{margin}was Mon 2027-06-14, so 1 day later",
  ]
}

test "closing a day of the week issues a notice, and a holiday on a closed day adds none" {
  var clerk = Clerk.in_january(motion())
  _ = clerk.press("3\t{down.repeat(3)} ")
  expect clerk.notice() == hearing_and_brief_closed("Thursday")
  expect clerk.press("\raCourt closed\t2027-06-03\r").contains("Made Thu 2027-06-03 a holiday")
  expect clerk.app.notices().size == 1
}

test "entering a holiday's date again renames it, and an undo names it back, with no notice" {
  var clerk = Clerk.in_january(matters())
  expect message(clerk.press("3aChristmas Day\t2026-12-25\r"))
    == "Made Fri 2026-12-25 a holiday: Christmas Day."
  expect saved_docket().plan.calendar.holidays.values() == ["Christmas Day", "New Year"]
  _ = clerk.press("u")
  expect saved_docket().plan.calendar.holidays.values() == ["Christmas", "New Year"]
  expect clerk.app.notices().is_empty()
}
