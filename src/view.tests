import io
import system { FakeDisk }
import ./changes { apply }
import ./clerk { Clerk, down, saved_docket }
import ./docket { Docket }
import ./samples { lawsuit, on, reply }

with Fs, Disk, FileInfo, FileControl = FakeDisk.new()

test "an empty docket says how to begin" {
  var clerk = Clerk(Docket.empty())
  expect clerk.press("").contains("This docket has no events yet.")
}

test "the outline shows what's counted, ordered and undated" {
  var clerk = Clerk(lawsuit())
  screen = clerk.press(down)
  expect screen.contains("└ Answer Thu 2027-05-13 10 calendar days after")
  expect screen.contains("└ Exhibits Thu 2027-05-20 FIXED BY ORDER")
  expect screen.contains("Trial UNDATED")
  expect screen.contains(`Response: 10 calendar days after "Service". A closed day rolls later.`)
}

test "an odd date is marked, and its row says why" {
  var clerk = Clerk(apply(lawsuit(), :put_holiday(on("2027-05-20"), "Storm")))
  screen = clerk.press(down.repeat(5))
  expect screen.contains("Thu 2027-05-20 !") and screen.contains("! This is a closed day: Storm.")
}

test "closing a day of the week recounts the docket, and saves it" {
  var clerk = Clerk(lawsuit())
  _ = clerk.press("3\t ")
  expect saved_docket().date(reply) == on("2027-05-25")
}

test "a change that can't be saved isn't made" {
  var clerk = Clerk(lawsuit())
  Fs.free_bytes = 0
  screen = clerk.press("3\t ")
  expect screen.contains("Not saved") and screen.contains("Monday open")
}

test "undo goes back a change at a time, and issues a notice of its own" {
  var clerk = Clerk(lawsuit())
  _ = clerk.press("d +1\r\rxy\r")
  restored = clerk.press("u")
  expect restored.contains(`Undid this change: Removed "Service".`) and restored.contains("ADDED")
  expect clerk.press("\ru").contains("NEWLY EARLIER")
  expect saved_docket().plan == lawsuit().plan and clerk.app.notices().size == 4
  expect clerk.press("\ru").contains("There's nothing to undo.")
}

test "an undo that can't be saved can be tried again" {
  var clerk = Clerk(lawsuit())
  _ = clerk.press("d +1\r\r")
  Fs.free_bytes = 0
  expect clerk.press("u").contains("Not saved")
  Fs.free_bytes = 1 << 30
  _ = clerk.press("u")
  expect saved_docket().plan == lawsuit().plan
}

test "undo goes back through the last 100 changes, and no further" {
  var clerk = Clerk(lawsuit())
  for number in 1..=101 {
    clerk.app.attempt(:put_holiday(on("2030-01-01") + number, "Recess"))
  }

  for _ in 0..100 { clerk.app.undo() }
  expect clerk.press("u").contains("There's nothing to undo.")
  expect saved_docket().plan.calendar.holidays.keys() == [on("2027-05-31"), on("2030-01-02")]
}

test "once something else has rewritten the file, a change is refused and gets no notice" {
  var clerk = Clerk(lawsuit())
  _ = clerk.press("d +1\r\r")
  io.save("firm/docket.json", "edited")
  expect clerk.press(each("d +1\r", "u")).contains("docket.json has changed on the disk.")
  expect clerk.app.notices().size == 1 and io.read_text("firm/docket.json") == "edited"
}

// Each of these gets somewhere, which a random key seldom does.
table Keys    | typed: Str {
  outline     | "1"
  rules       | "2"
  calendar    | "3"
  notices     | "4"
  next        | "\x1b[B"
  previous    | "\x1b[A"
  last        | "\x1b[F"
  tab         | "\t"
  enter       | "\r"
  cancel      | "\x1b"
  space       | " "
  event       | "eEvent\t2027-05-14\r"
  add         | "aTask\r"
  add_holiday | "3aStorm\t2027-05-13\r"
  add_rule    | "2aShort\t3\r"
  date        | "d"
  postpone    | "d +3\r"
  hasten      | "d -9\r"
  undate      | "d\x15\r"
  move        | "m"
  move_down   | "m\x1b[B\x1b[B\x1b[B\r"
  why         | "w"
  remove      | "x"
  confirm     | "xy"
  undo        | "u"
  print       | "p"
}

test "whatever is typed, the screen's docket is the saved one, and no date changes without a notice" (
  script: List<Keys>,
) {
  var clerk = Clerk(lawsuit())
  for keys in script.first_items(40) {
    (before, notice_count) = (copy clerk.app.docket(), clerk.app.notices().size)
    _ = clerk.press(keys.typed)
    after = clerk.app.docket()
    expect saved_docket().plan == after.plan
    if before.outline.any(id => not after.has(id) or after.date(id) != before.date(id)) {
      expect clerk.app.notices().size > notice_count
    }
  }
}

test "every screen can be drawn in a tiny terminal" {
  var clerk = Clerk(lawsuit())
  clerk.session.resize(each((1, 1), (20, 5)))
  _ = clerk.press(each("", "2a", "3a", "4", "a", "{down}m", "{down}w", "x", "d +1\r"))
  expect not clerk.session.has_quit()
}
