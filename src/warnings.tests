import system { FakeDisk }
import ./clerk { Clerk, first_rule, message, saved_docket }
import ./samples { brief, briefing, hearing, matters, motion, on, rows, served }

with Fs, Disk, FileInfo, FileControl = FakeDisk.new()

test "a new deadline that's today or past is added with a warning, and its event with none" {
  (date, due, expected) = each(
    ("2026-12-01", "2026-12-11", `! This is already past. Added "Answer".`),
    ("2026-12-28", "2027-01-07", `! This is today. Added "Answer".`),
    ("2026-12-29", "2027-01-08", `Added "Answer".`),
  )
  var clerk = Clerk.in_january(motion())
  expect message(clerk.press("eService\t{date}\r")) == `Added "Service".`
  expect message(clerk.press("aAnswer{first_rule}\r")) == expected
  expect saved_docket().date(clerk.app.selected_entry() else panic("it was just added")) == on(due)
  expect clerk.app.notices().is_empty()
}

test "a new order is warned of by its own date, and an undated deadline isn't" {
  (ordered, expected) = each(
    ("2027-01-06", `! This is already past. Added "Answer".`),
    ("2027-01-07", `! This is today. Added "Answer".`),
    ("2027-01-08", `Added "Answer".`),
    ("", `Added "Answer".`),
  )
  var clerk = Clerk.in_january(motion())
  expect message(clerk.press("eTrial\raAnswer{first_rule}\t{ordered}\r")) == expected
  expect clerk.app.notices().is_empty()
}

test "the warning about a new deadline isn't repeated when it's renamed or undone" {
  var clerk = Clerk.in_january(motion())
  _ = clerk.press("aAnswer{first_rule}\t2027-01-06\r")
  expect message(clerk.press("\r again\r")) == `Edited "Answer again".`
  expect clerk.press("uu").contains(`Undid this change: Added "Answer".`)
}

test "a copy is warned of by its own deadlines, and by no others" {
  (id, date, warning) = each(
    (served, "2026-12-28", "! 0 overdue, 1 due today. "),
    (served, "2026-12-01", "! 2 overdue, 0 due today. "),
    (served, "2026-12-29", ""),
    (served, "", ""),
    (hearing, "2027-03-04", "! 1 still fixed by order. "),
    (hearing, "", "! 1 still fixed by order. "),
  )
  var clerk = Clerk.in_january(matters())
  name = if id == served { "Served" } else { "Hearing" }
  screen = clerk.press_on(id, "cLee\t{date}\r")
  expect message(screen) == "{warning}Copied \"{name}\" as \"Lee\"."
  expect clerk.app.notices().is_empty()
}

test "both warnings follow a single mark, and leave out an earlier copy's deadlines" {
  var clerk = Clerk.in_january(matters())
  first = clerk.press("cLee served\t2026-12-17\r")
  expect message(first) == `! 1 overdue, 1 due today. Copied "Served" as "Lee served".`
  second = clerk.press_on(hearing, "cLee hearing\t2027-01-08\r")
  expect message(second).starts_with("! 1 overdue, 0 due today. 1 still fixed by order. Copied")
  expect rows(saved_docket())[7..] == [
    "Lee served Thu 2026-12-17",
    "  Opposition Mon 2026-12-28",
    "    Reply Thu 2027-01-07",
    "Lee hearing Fri 2027-01-08",
    "  Brief Thu 2026-12-31",
    "    Errata Mon 2027-01-11",
    "  Transcript Fri 2027-01-22 by order",
  ]
}

test "a kept order that's past is overdue too, even if its original is done" {
  var clerk = Clerk.in_january(briefing())
  _ = clerk.press_on(brief, "f\r")
  expect message(clerk.press_on(hearing, "cLee\r"))
    == `! 1 overdue, 0 due today. 2 still fixed by order. Copied "Hearing" as "Lee".`
}
