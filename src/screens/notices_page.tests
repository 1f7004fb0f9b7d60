import io
import system { FakeDisk }
import /src/clerk { Clerk, clear, down, end, first_rule, home, margin, message, run_together }
import /src/folder { Folder }
import /src/samples {
  crowded_lawsuit, lawsuit, long_name, long_title, matters, motion, other_long_title, reply,
}

with Fs, Disk, FileInfo, FileControl = FakeDisk.new()

test "a change that affects dates shows its notice at once" {
  var clerk = Clerk(lawsuit())
  screen = clerk.press("{down.repeat(3)}d -1\r")
  expect screen.contains("Change notice 1, Sat 2027-05-01") and screen.contains("NEWLY EARLIER")
  expect screen.contains("Tue 2027-05-25 Brief (Hearing)\nwas Wed 2027-05-26, so 1 day earlier")
  expect clerk.press("\r").contains("└ Brief Tue 2027-05-25")
}

test "entering something new, or renaming it, needs no notice" {
  var clerk = Clerk(lawsuit())
  expect clerk.press("aMotion{first_rule}\r\r to dismiss\r4").contains("There are no notices yet.")
}

test "a deadline that's ordered into the past is warned of by its notice, and not by the message" {
  var clerk = Clerk.in_january(matters())
  overtaken = `! This isn't after "Opposition", as its rule intends.`
  expect message(clerk.press_on(reply, "d2027-01-06\r")) == "Saved."
  expect clerk.notice() == [
    "NEWLY EARLIER",
    "  Wed 2027-01-06  Reply (Served)",
    "{margin}was Mon 2027-01-18, so 12 days earlier",
    "{margin}! This is already past.",
    margin + overtaken,
  ]
  outline = clerk.press("\r")
  expect outline.contains(overtaken) and not outline.contains("already past")
}

test "an older notice can be read again and printed" {
  var clerk = Clerk(lawsuit())
  _ = clerk.press("d +1\r\rd +1\r\r4{down}")
  expect clerk.press("\r").contains(`Set "Service" to Tue 2027-05-04.`)
  expect clerk.press("p").contains("Printed to firm/notice-1.txt")
  expect io.read_text("firm/notice-1.txt").contains("was Thu 2027-05-13, so 1 day later")
}

test "p prints the newest notice, from its own screen or from the list" {
  var clerk = Clerk(lawsuit())
  expect clerk.press("d +1\r\rd +1\r{each("", "\r4")}p").contains("Printed to firm/notice-2.txt")
  expect io.read_text("firm/notice-2.txt").contains(`Set "Service" to Wed 2027-05-05.`)
}

test "the screen names the printed file, however long its folder's path is" {
  var clerk = Clerk(lawsuit())
  path: Path = "firm/{"matters".repeat(20)}"
  io.make_folders(path)
  clerk.app.folder = Folder.open(path)
  screen = clerk.press("eHearing\t2027-06-03\rd +1\rp")
  expect screen.contains("Printed to …") and screen.contains("matters/notice-1.txt")
}

test "a long notice can be read to its last line" {
  var clerk = Clerk(crowded_lawsuit())
  expect clerk.press("d +7\r{end}")
    .contains("Tue 2027-06-01 Task 100 (Service)\nwas Mon 2027-05-24, so 8 days later")
}

test "it says so if a notice can't be printed" {
  var clerk = Clerk(lawsuit())
  _ = clerk.press("d +1\r")
  Fs.free_bytes = 0
  expect clerk.press("p").contains("Not printed")
}

test "long names wrap in the column of names, and are printed on one line" {
  var clerk = Clerk.in_january(motion())
  _ = clerk.press("a{long_title}{first_rule}\r{home}a{other_long_title}{first_rule}\r{home}")
  rows = clerk.press_exactly("d{clear}2027-05-27\rp")
    .lines()
    .map(row => row.replace("│", "").trim_end() + "")
  expect rows[9..15] == [
    "  Mon 2027-06-07  Plaintiff's opposition to defendant's motion for summary",
    "                  judgment (Hearing)",
    "                  was Mon 2027-06-14, so 7 days earlier",
    "  Mon 2027-06-07  Plaintiff's opposition to defendant's motion to strike",
    "                  (Hearing)",
    "                  was Mon 2027-06-14, so 7 days earlier",
  ]
  printed = io.read_text("firm/notice-1.txt")
  expect printed.contains("\n  Mon 2027-06-07  {long_title} (Hearing)\n")
  expect printed.contains("\n  Mon 2027-06-07  {other_long_title} (Hearing)\n")
}

// The rows from a text's first to its last hold just that text, each from the column of names.
fn expect_in_column(screen: Str, text: Str) {
  column = "│  Thu 2027-06-03  ".char_count()
  rows = screen.lines().map(row => row.char_list())
  var found = ""
  for row in rows.filter(cells => cells.size > column and cells[0] == '│') {
    (left, words) = (spelled(row[1..column]), spelled(row[column..]))
    if found.is_empty() and not (left.starts_with("  ") and words.starts_with(text[..1])) {
      continue
    }

    expect (found.is_empty() or left.is_blank()) and not words.starts_with(" ")
    found.add(run_together(words))
    if found.size >= run_together(text).size { break }
  }

  expect found == run_together(text)
}

fn spelled(characters: [Char]) -> Text { characters.map(character => "{character}").join("") }

test "in a notice or a preview, each line of a long name or warning starts in the column of names" {
  piece = each("motion to strike ", "x", "two  spaces.  ", "répliqué ", "答辩")
  (name, holiday) = (long_name("N", piece), long_name("C", piece))
  var clerk = Clerk.in_january(motion())
  _ = clerk.press("a{name}{first_rule}\r")
  (keys, text) = each(
    ("x", "{name} (Hearing)"),
    ("m{down}", "{name} (Hearing)"),
    ("d2027-06-15\r", "{name} (Hearing)"),
    ("3a{holiday}\t2027-06-03\r", "! This is a closed day: {holiday}."),
  )
  expect_in_column(clerk.press_exactly(keys), text)
}
