import system { FakeDisk }
import /src/clerk { Clerk, down, end, escape, first_rule, home, saved_docket, up }
import /src/samples { answer, applied, crowded_lawsuit, hearing, lawsuit, motion, on, reply }

with Fs, Disk, FileInfo, FileControl = FakeDisk.new()

test "each place that a branch could go shows its dates, and Esc changes nothing" {
  var clerk = Clerk(lawsuit())
  expect clerk.press("{down}m").contains("No date would change.")
  under_hearing = clerk.press(down.repeat(3))
  expect under_hearing.contains(
    "Mon 2027-06-14 Answer (Hearing)\nwas Thu 2027-05-13, so 32 days later"
  )
  expect under_hearing.contains(
    "Thu 2027-06-24 Reply (Hearing)\nwas Mon 2027-05-24, so 31 days later"
  )
  expect clerk.press(down.repeat(4)).contains("UNDATED Reply (Trial)\nwas Mon 2027-05-24")
  _ = clerk.press(escape)
  expect clerk.app.sheet is none and saved_docket().plan == lawsuit().plan
}

test "Enter moves the branch, issues the notice, and keeps the branch selected" {
  var clerk = Clerk(lawsuit())
  expect clerk.press("{down}m{down.repeat(3)}\r").contains(`Moved "Answer" under "Hearing".`)
  expect saved_docket().entry(answer).parent() == hearing
  expect saved_docket().date(reply) == on("2027-06-24")
  expect clerk.app.selected_entry() == answer
}

test "a move to an earlier trigger lists newly earlier deadlines" {
  var clerk = Clerk(lawsuit())
  screen = clerk.press("{down.repeat(4)}m{up.repeat(3)}\r")
  expect screen.contains("NEWLY EARLIER") and screen.contains("! This is already past.")
}

test "a branch can't be hung under itself" {
  var clerk = Clerk(lawsuit())
  expect clerk.press("{down}m{down.repeat(each(1, 2))}\r").contains("can't hang under itself")
  expect saved_docket().plan == lawsuit().plan
}

test "an event isn't moved" {
  var clerk = Clerk(lawsuit())
  expect clerk.press("m").contains("Only a deadline can be moved.") and clerk.app.sheet is none
}

test "a removal lists the whole branch, and waits for a y" {
  var clerk = Clerk(lawsuit())
  screen = clerk.press("{down.repeat(3)}x\r")
  expect screen.contains("Exhibits (Hearing)") and screen.contains("Objections (Hearing)")
  _ = clerk.press(escape)
  expect saved_docket().plan == lawsuit().plan
  expect clerk.press("xy").contains(`Removed "Hearing".`) and saved_docket().outline.size == 4
}

test "a long preview can be read to its last line" {
  var clerk = Clerk(crowded_lawsuit())
  (keys, event) = each(("{down}x{end}", "Service"), ("{down}m{end}\t{end}", "Trial"))
  expect clerk.press(keys).contains("Task 100 ({event})\nwas Mon 2027-05-24")
}

test "after one target's preview is scrolled, the next starts at its newly earlier deadlines" {
  var clerk = Clerk(applied(crowded_lawsuit(), :move(answer, hearing)))
  _ = clerk.press("{down.repeat(2)}m{end}\t{end}\t")
  screen = clerk.press(home)
  expect screen.contains("NEWLY EARLIER") and screen.contains("Thu 2027-05-13 Answer (Service)")
}

test "removing the last row selects the one above" {
  var clerk = Clerk(lawsuit())
  _ = clerk.press("{down.repeat(7)}xy\r")
  expect clerk.app.entry_row == 6
}

test "a name that's taller than its preview can be scrolled through" {
  var clerk = Clerk.in_january(motion())
  var seen =
    clerk.press("a{"word ".repeat(120)}middle {"word ".repeat(120)}last{first_rule}\rm{down}\t")
  for _ in 0..20 { seen.add(clerk.press(down)) }
  expect seen.contains("middle") and seen.contains("last (Hearing)")
}
