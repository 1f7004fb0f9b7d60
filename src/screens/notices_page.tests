import io
import system { FakeDisk }
import /src/clerk {
  Clerk, clear, down, end, first_rule, home, margin, message, right, run_together, up,
}
import /src/folder { Folder }
import /src/samples {
  brief, briefing, crowded_lawsuit, lawsuit, long_name, long_title, matters, motion, opposition,
  other_long_title, reply, served,
}

with Fs, Disk, FileInfo, FileControl = FakeDisk.new()

test "a change that affects dates shows its notice at once" {
  var clerk = Clerk(lawsuit())
  screen = clerk.press("{down.repeat(3)}d -1\r")
  expect screen.contains("Change notice 1, Sat 2027-05-01") and screen.contains("NEWLY EARLIER")
  expect screen.contains("Tue 2027-05-25 Brief (Hearing)\nwas Wed 2027-05-26, so 1 day earlier")
  expect clerk.press("\r").contains("└ Brief Tue 2027-05-25")
}

test "entering something new, or renaming it, needs no notice" {
  var clerk = Clerk(lawsuit())
  expect clerk.press("aMotion{first_rule}\r\r to dismiss\r4").contains("There are no notices yet.")
}

test "a deadline that's ordered into the past is warned of by its notice, and not by the message" {
  var clerk = Clerk.in_january(matters())
  overtaken = `! This isn't after "Opposition", as its rule intends.`
  expect message(clerk.press_on(reply, "d2027-01-06\r")) == "Saved."
  expect clerk.notice() == [
    "NEWLY EARLIER",
    "  Wed 2027-01-06  Reply (Served)",
    "{margin}was Mon 2027-01-18, so 12 days earlier",
    "{margin}! This is already past.",
    margin + overtaken,
  ]
  outline = clerk.press("\r")
  expect outline.contains(overtaken) and not outline.contains("already past")
}

test "an older notice can be read again and printed" {
  var clerk = Clerk(lawsuit())
  _ = clerk.press("d +1\r\rd +1\r\r4{down}")
  expect clerk.press("\r").contains(`Set "Service" to Tue 2027-05-04.`)
  expect clerk.press("p").contains("Printed to firm/notice-1.txt")
  expect io.read_text("firm/notice-1.txt").contains("was Thu 2027-05-13, so 1 day later")
}

test "p prints the newest notice, from its own screen or from the list" {
  var clerk = Clerk(lawsuit())
  expect clerk.press("d +1\r\rd +1\r{each("", "\r4")}p").contains("Printed to firm/notice-2.txt")
  expect io.read_text("firm/notice-2.txt").contains(`Set "Service" to Wed 2027-05-05.`)
}

test "the screen names the printed file, however long its folder's path is" {
  var clerk = Clerk(lawsuit())
  path: Path = "firm/{"matters".repeat(20)}"
  io.make_folders(path)
  clerk.app.folder = Folder.open(path)
  screen = clerk.press("eHearing\t2027-06-03\rd +1\rp")
  expect screen.contains("Printed to …") and screen.contains("matters/notice-1.txt")
}

test "a long notice can be read to its last line" {
  var clerk = Clerk(crowded_lawsuit())
  expect clerk.press("d +7\r{end}")
    .contains("Tue 2027-06-01 Task 100 (Service)\nwas Mon 2027-05-24, so 8 days later")
}

test "it says so if a notice can't be printed" {
  var clerk = Clerk(lawsuit())
  _ = clerk.press("d +1\r")
  Fs.free_bytes = 0
  expect clerk.press("p").contains("Not printed")
}

test "long names wrap in the column of names, and are printed on one line" {
  var clerk = Clerk.in_january(motion())
  _ = clerk.press("a{long_title}{first_rule}\r{home}a{other_long_title}{first_rule}\r{home}")
  rows = clerk.press_exactly("d{clear}2027-05-27\rp")
    .lines()
    .map(row => row.replace("│", "").trim_end() + "")
  expect rows[9..15] == [
    "  Mon 2027-06-07  Plaintiff's opposition to defendant's motion for summary",
    "                  judgment (Hearing)",
    "                  was Mon 2027-06-14, so 7 days earlier",
    "  Mon 2027-06-07  Plaintiff's opposition to defendant's motion to strike",
    "                  (Hearing)",
    "                  was Mon 2027-06-14, so 7 days earlier",
  ]
  printed = io.read_text("firm/notice-1.txt")
  expect printed.contains("\n  Mon 2027-06-07  {long_title} (Hearing)\n")
  expect printed.contains("\n  Mon 2027-06-07  {other_long_title} (Hearing)\n")
}

// The rows from a text's first to its last hold just that text, each from the column of names.
fn expect_in_column(screen: Str, text: Str) {
  column = "│  Thu 2027-06-03  ".char_count()
  rows = screen.lines().map(row => row.char_list())
  var found = ""
  for row in rows.filter(cells => cells.size > column and cells[0] == '│') {
    (left, words) = (spelled(row[1..column]), spelled(row[column..]))
    if found.is_empty() and not (left.starts_with("  ") and words.starts_with(text[..1])) {
      continue
    }

    expect (found.is_empty() or left.is_blank()) and not words.starts_with(" ")
    found.add(run_together(words))
    if found.size >= run_together(text).size { break }
  }

  expect found == run_together(text)
}

fn spelled(characters: [Char]) -> Text { characters.map(character => "{character}").join("") }

test "in a notice or a preview, each line of a long name or warning starts in the column of names" {
  piece = each("motion to strike ", "x", "two  spaces.  ", "répliqué ", "答辩")
  (name, holiday) = (long_name("N", piece), long_name("C", piece))
  var clerk = Clerk.in_january(motion())
  _ = clerk.press("a{name}{first_rule}\r")
  (keys, text) = each(
    ("x", "{name} (Hearing)"),
    ("m{down}", "{name} (Hearing)"),
    ("d2027-06-15\r", "{name} (Hearing)"),
    ("3a{holiday}\t2027-06-03\r", "! This is a closed day: {holiday}."),
  )
  expect_in_column(clerk.press_exactly(keys), text)
}

test "a name that's taller than its preview can be scrolled through" {
  var clerk = Clerk.in_january(motion())
  var seen =
    clerk.press("a{"word ".repeat(120)}middle {"word ".repeat(120)}last{first_rule}\rm{down}\t")
  for _ in 0..20 { seen.add(clerk.press(down)) }
  expect seen.contains("middle") and seen.contains("last (Hearing)")
}

test "a done deadline that moves is set aside, and is late instead of past" {
  var clerk = Clerk.in_january(briefing())
  _ = clerk.press_on(opposition, "f{clear}2027-01-06\r")
  _ = clerk.press_on(served, "d{clear}2026-12-21\r")
  expect clerk.notice() == [
    "NEWLY EARLIER",
    "  Mon 2026-12-21  Served",
    "{margin}was Mon 2026-12-28, so 7 days earlier",
    "  Mon 2027-01-11  Reply (Served)",
    "{margin}was Mon 2027-01-18, so 7 days earlier",
    "",
    "ALREADY DONE",
    "  Thu 2026-12-31  Opposition (Served)",
    "{margin}was Thu 2027-01-07, so 7 days earlier",
    "{margin}! This was done late.",
  ]
}

test "a done order stays done as its day closes, and as it's renamed, moved, removed and put back" {
  var clerk = Clerk.in_january(briefing())
  expect clerk.press_on(brief, "f{clear}2027-01-05\r").contains("DONE 2027-01-05")
  _ = clerk.press("3aStorm\t2027-01-05\r")
  closed = "{margin}! This is a closed day: Storm."
  expect clerk.notice()
    == ["ALREADY DONE", "  Tue 2027-01-05  Brief (Hearing)", "{margin}stays put", closed]

  expect clerk.press("\r1\r two\rm{home}").contains("ALREADY DONE")
  expect clerk.press("\r\r").contains("└ Brief two Tue 2027-01-05 ! DONE 2027-01-05")
  _ = clerk.press("xy")
  expect clerk.notice() == ["REMOVED", "{margin}Brief two (Served)", "{margin}was Tue 2027-01-05"]
  _ = clerk.press("\ru")
  expect clerk.notice()
    == ["ADDED", "  Tue 2027-01-05  Brief two (Served)", "{margin}is back on the docket", closed]
  expect clerk.press("\r").contains("DONE 2027-01-05")
}

test "dependents move to count from the day done, and back when it's reopened" {
  var clerk = Clerk.in_january(briefing())
  unmoved = clerk.press_on(opposition, "f{clear}2026-12-30\r")
  expect unmoved.contains("Reply Mon 2027-01-18") and not unmoved.contains("the day done")
  expect clerk.app.notices().is_empty()

  expect clerk.press("f").contains("Dependents count from (*) its due date ( ) the day done")
  expect run_together(clerk.press("\t{right}\r")).contains(
    run_together(`Marked "Opposition" done on Wed 2026-12-30. Its dependents count from that day.`)
  )
  expect clerk.notice() == [
    "NEWLY EARLIER",
    "  Mon 2027-01-11  Reply (Served)",
    "{margin}was Mon 2027-01-18, so 7 days earlier",
  ]
  expect run_together(clerk.press("\r")).contains(run_together("count from the day done."))

  why_reply = clerk.press_on(reply, "w")
  expect why_reply.contains("Opposition: done Wed 2026-12-30\nThis is the day done")
  expect why_reply.contains("Wed 2026-12-30 trigger") and not why_reply.contains("Served")
  expect clerk.press(end).contains("Mon 2027-01-11 rolled later open")
  why_opposition = clerk.press("\r{up}w")
  expect why_opposition.contains("Mon 2026-12-28 trigger")
  expect why_opposition.contains("Thu 2027-01-07 day 10 open")

  expect clerk.press("\rf").contains("( ) its due date (*) the day done")
  _ = clerk.press("{clear}\r")
  expect clerk.notice() == [
    "NOW LATER",
    "  Mon 2027-01-18  Reply (Served)",
    "{margin}was Mon 2027-01-11, so 7 days later",
  ]
  expect clerk.press("\rf").contains("(*) its due date ( ) the day done")
}

test "the day done is the trigger's date for an order too, and outlasts the due date" {
  var clerk = Clerk.in_january(briefing())
  _ = clerk.press_on(opposition, "aSurreply\t\t2027-02-01\r")
  _ = clerk.press_on(opposition, "f{clear}2027-01-02\t{right}\r")
  expect clerk.notice() == [
    "NEWLY EARLIER",
    "  Tue 2027-01-12  Reply (Served)",
    "{margin}was Mon 2027-01-18, so 6 days earlier",
    "",
    "HELD BY ORDER",
    "  Mon 2027-02-01  Surreply (Served)",
    "{margin}stays put",
  ]

  _ = clerk.press("\r{home}d{clear}\r")
  expect clerk.notice() == [
    "NOW UNDATED",
    "  UNDATED         Served",
    "{margin}was Mon 2026-12-28",
    "",
    "ALREADY DONE",
    "  UNDATED         Opposition (Served)",
    "{margin}was Thu 2027-01-07",
  ]
  expect clerk.press("\r").contains("Reply Tue 2027-01-12")
}
