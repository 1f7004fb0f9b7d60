import system { FakeDisk }
import /src/clerk { Clerk, down, saved_docket }
import /src/days { Day }
import /src/docket { Docket }
import /src/samples { answer, brief, lawsuit, on }

with Fs, Disk, FileInfo, FileControl = FakeDisk.new()

test "holidays are listed by date, whatever order they're entered in" {
  var clerk = Clerk(lawsuit())
  lines = clerk.press("3aNew Year's Day\t2027-01-01\r").lines().map(line => "{line}")
  expect lines[2].contains("Fri 2027-01-01 New Year's Day") and lines[3].contains("Memorial Day")
}

test "adding or removing a holiday recounts the docket" {
  var adding = Clerk(lawsuit())
  _ = adding.press("3aStorm\t2027-05-13\r")
  expect saved_docket().date(answer) == on("2027-05-14")

  var removing = Clerk(lawsuit())
  _ = removing.press("3x")
  expect saved_docket().date(brief) == on("2027-05-27")
}

test "x removes the selected holiday, whatever order they were entered in" {
  row = each(0..3)
  var clerk = Clerk(lawsuit())
  _ = clerk.press("3aChristmas Eve\t2027-12-24\raNew Year's Day\t2027-01-01\r{down.repeat(row)}x")
  var left: List<Day> = [on("2027-01-01"), on("2027-05-31"), on("2027-12-24")]
  _ = left.remove(row)
  expect saved_docket().plan.calendar.holidays.keys().sorted() == left
}

test "Space opens or closes the selected day of the week" {
  weekday = each(Weekday.all)
  var clerk = Clerk(lawsuit())
  _ = clerk.press("3\t{down.repeat(Int(weekday))} ")
  (was, now) = (lawsuit().plan.calendar, saved_docket().plan.calendar)
  expect Weekday.all.filter(day => was.closed_weekdays.has(day) != now.closed_weekdays.has(day))
    == [weekday]
}

test "a holiday needs a date" {
  var clerk = Clerk(lawsuit())
  expect clerk.press("3aStorm\r").contains("That isn't a date.")
}

test "the last open day of the week can't be closed" {
  var plan = lawsuit().plan
  plan.calendar.closed_weekdays = Set.of(Weekday.all.filter(weekday => weekday is not :tuesday))
  var clerk = Clerk(Docket.new(plan))
  expect clerk.press("3\t{down} ").contains("At least one day of the week has to be open.")
}
