// Marking a deadline done, by the keys: its form, its row, its notices and its dependents.
import system { FakeDisk }
import ./clerk { Clerk, clear, end, home, margin, message, right, run_together, saved_docket, up }
import ./samples { brief, briefing, done_on, hearing, matters, opposition, reply, served }

with Fs, Disk, FileInfo, FileControl = FakeDisk.new()

test "the day done starts as today, and then as the day that's recorded" {
  var clerk = Clerk.in_january(briefing())
  expect clerk.press_on(opposition, "f").contains("Done on 2027-01-07")
  expect message(clerk.press(" -5\r")) == `Marked "Opposition" done on Sat 2027-01-02.`
  expect clerk.press("f").contains("Done on 2027-01-02")
  _ = clerk.press("\r")
  expect saved_docket().mark(opposition) == done_on("2027-01-02")
  expect clerk.app.notices().is_empty()
}

test "a blank day done reopens a deadline, and an undo marks it again" {
  var clerk = Clerk.in_january(briefing())
  expect message(clerk.press_on(brief, "f -1\rf{clear}\r")) == `Reopened "Brief".`
  expect saved_docket().plan == briefing().plan
  _ = clerk.press("u")
  expect saved_docket().mark(brief) == done_on("2027-01-06")
}

test "a blank day leaves an open deadline open, which is a change that can be undone" {
  var clerk = Clerk.in_january(matters())
  expect message(clerk.press_on(reply, "f{clear}\r")) == `Left "Reply" open.`
  expect message(clerk.press("u")) == `Undid this change: Left "Reply" open.`
  expect message(clerk.press("u")) == "There's nothing to undo."
  expect clerk.app.notices().is_empty()
}

test "an event can't be marked done, and nor can a deadline on a day to come or a mistyped one" {
  (id, keys, reason) = each(
    (hearing, "f", "Only a deadline can be marked done"),
    (brief, "f{clear}2027-01-08\r", "The day done can't be after today."),
    (brief, "f{clear}2026-12-32\r", "That isn't a date."),
  )
  var clerk = Clerk.in_january(briefing())
  expect clerk.press_on(id, keys).contains(reason) and saved_docket().plan.marks.is_empty()
  expect (clerk.app.form is none) == (id == hearing)
}

test "a done deadline keeps its date, and is late while that's before the day done" {
  var clerk = Clerk.in_january(briefing())
  expect clerk.press_on(brief, "f\r").contains("Brief Tue 2027-01-05 DONE LATE 2027-01-07")
  expect clerk.press("d +2\r\r").contains("Brief Thu 2027-01-07 DONE 2027-01-07")
  expect clerk.press_on(reply, "f\r").contains("Reply Mon 2027-01-18 DONE 2027-01-07")
  expect clerk.press_on(served, "d{clear}\r\r").contains("Reply UNDATED DONE 2027-01-07")
}

test "a done deadline that moves is set aside, and is late instead of past" {
  var clerk = Clerk.in_january(briefing())
  _ = clerk.press_on(opposition, "f{clear}2027-01-06\r")
  _ = clerk.press_on(served, "d{clear}2026-12-21\r")
  expect clerk.notice() == [
    "NEWLY EARLIER",
    "  Mon 2026-12-21  Served",
    "{margin}was Mon 2026-12-28, so 7 days earlier",
    "  Mon 2027-01-11  Reply (Served)",
    "{margin}was Mon 2027-01-18, so 7 days earlier",
    "",
    "ALREADY DONE",
    "  Thu 2026-12-31  Opposition (Served)",
    "{margin}was Thu 2027-01-07, so 7 days earlier",
    "{margin}! This was done late.",
  ]
}

test "a done order stays done as its day closes, and as it's renamed, moved, removed and put back" {
  var clerk = Clerk.in_january(briefing())
  expect clerk.press_on(brief, "f{clear}2027-01-05\r").contains("DONE 2027-01-05")
  _ = clerk.press("3aStorm\t2027-01-05\r")
  closed = "{margin}! This is a closed day: Storm."
  expect clerk.notice()
    == ["ALREADY DONE", "  Tue 2027-01-05  Brief (Hearing)", "{margin}stays put", closed]

  expect clerk.press("\r1\r two\rm{home}").contains("ALREADY DONE")
  expect clerk.press("\r\r").contains("└ Brief two Tue 2027-01-05 ! DONE 2027-01-05")
  _ = clerk.press("xy")
  expect clerk.notice() == ["REMOVED", "{margin}Brief two (Served)", "{margin}was Tue 2027-01-05"]
  _ = clerk.press("\ru")
  expect clerk.notice()
    == ["ADDED", "  Tue 2027-01-05  Brief two (Served)", "{margin}is back on the docket", closed]
  expect clerk.press("\r").contains("DONE 2027-01-05")
}

test "dependents move to count from the day done, and back when it's reopened" {
  var clerk = Clerk.in_january(briefing())
  unmoved = clerk.press_on(opposition, "f{clear}2026-12-30\r")
  expect unmoved.contains("Reply Mon 2027-01-18") and not unmoved.contains("the day done")
  expect clerk.app.notices().is_empty()

  expect clerk.press("f").contains("Dependents count from (*) its due date ( ) the day done")
  expect run_together(clerk.press("\t{right}\r")).contains(
    run_together(`Marked "Opposition" done on Wed 2026-12-30. Its dependents count from that day.`)
  )
  expect clerk.notice() == [
    "NEWLY EARLIER",
    "  Mon 2027-01-11  Reply (Served)",
    "{margin}was Mon 2027-01-18, so 7 days earlier",
  ]
  expect run_together(clerk.press("\r")).contains(run_together("count from the day done."))

  why_reply = clerk.press_on(reply, "w")
  expect why_reply.contains("Opposition: done Wed 2026-12-30\nThis is the day done")
  expect why_reply.contains("Wed 2026-12-30 trigger") and not why_reply.contains("Served")
  expect clerk.press(end).contains("Mon 2027-01-11 rolled later open")
  why_opposition = clerk.press("\r{up}w")
  expect why_opposition.contains("Mon 2026-12-28 trigger")
  expect why_opposition.contains("Thu 2027-01-07 day 10 open")

  expect clerk.press("\rf").contains("( ) its due date (*) the day done")
  _ = clerk.press("{clear}\r")
  expect clerk.notice() == [
    "NOW LATER",
    "  Mon 2027-01-18  Reply (Served)",
    "{margin}was Mon 2027-01-11, so 7 days later",
  ]
  expect clerk.press("\rf").contains("(*) its due date ( ) the day done")
}

test "the day done is the trigger's date for an order too, and outlasts the due date" {
  var clerk = Clerk.in_january(briefing())
  _ = clerk.press_on(opposition, "aSurreply\t\t2027-02-01\r")
  _ = clerk.press_on(opposition, "f{clear}2027-01-02\t{right}\r")
  expect clerk.notice() == [
    "NEWLY EARLIER",
    "  Tue 2027-01-12  Reply (Served)",
    "{margin}was Mon 2027-01-18, so 6 days earlier",
    "",
    "HELD BY ORDER",
    "  Mon 2027-02-01  Surreply (Served)",
    "{margin}stays put",
  ]

  _ = clerk.press("\r{home}d{clear}\r")
  expect clerk.notice() == [
    "NOW UNDATED",
    "  UNDATED         Served",
    "{margin}was Mon 2026-12-28",
    "",
    "ALREADY DONE",
    "  UNDATED         Opposition (Served)",
    "{margin}was Thu 2027-01-07",
  ]
  expect clerk.press("\r").contains("Reply Tue 2027-01-12")
}
