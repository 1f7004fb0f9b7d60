import io
import system { FakeDisk }
import ./app { Preview }
import ./clerk { Clerk, down, end, escape, first_rule, home, message, saved_docket, squeezed, up }
import ./days { Day }
import ./docket { Docket }
import ./folder { Folder }
import ./model_due
import ./model_notice
import ./samples { applied, crowded_lawsuit, lawsuit, matters, on, opposition, reply }

with Fs, Disk, FileInfo, FileControl = FakeDisk.new()

test "an empty docket says how to begin" {
  var clerk = Clerk(Docket.empty())
  expect clerk.press("").contains("This docket has no events yet.")
}

test "the outline shows what's counted, ordered and undated" {
  var clerk = Clerk(lawsuit())
  screen = clerk.press(down)
  expect screen.contains("└ Answer Thu 2027-05-13 10 calendar days after")
  expect screen.contains("└ Exhibits Thu 2027-05-20 FIXED BY ORDER")
  expect screen.contains("Trial UNDATED")
  expect screen.contains(`Response: 10 calendar days after "Service". A closed day rolls later.`)
}

test "an odd date is marked, and its row says why" {
  var clerk = Clerk(applied(lawsuit(), :put_holiday(on("2027-05-20"), "Storm")))
  screen = clerk.press(down.repeat(5))
  expect screen.contains("Thu 2027-05-20 !") and screen.contains("! This is a closed day: Storm.")
}

test "closing a day of the week recounts the docket, and saves it" {
  var clerk = Clerk(lawsuit())
  _ = clerk.press("3\t ")
  expect saved_docket().date(reply) == on("2027-05-25")
}

test "a change that can't be saved isn't made" {
  var clerk = Clerk(lawsuit())
  Fs.free_bytes = 0
  screen = clerk.press("3\t ")
  expect screen.contains("Not saved") and screen.contains("Monday open")
}

test "a save that fails at its last sync isn't left in the file, and can be tried again" {
  var clerk = Clerk(lawsuit())
  Fs.failing_changes = [5]  // The sixth syncs the folder, once the file has been replaced.
  expect clerk.press("d -7\r").contains("Not saved") and saved_docket().plan == lawsuit().plan
  expect clerk.press("\r").contains("NEWLY EARLIER")
}

test "a refusal and what was typed stay on the screen as time passes" {
  var clerk = Clerk(lawsuit())
  screen = clerk.press(each("m", "eMediation\t2027-06-31\r"))
  clerk.session.advance(1m)
  expect clerk.press("") == screen
}

test "when the date turns, a message about what's due gives way to a fresh start's" {
  (keys, thursday, friday) = each(
    (
      "aAnswer{first_rule}\r",
      `! This is today. Added "Answer".`,
      "! 2 overdue, 0 due today. Press 5.",
    ),
    (
      "aStay\t2027-01-04\r",
      `! This is already past. Added "Stay".`,
      "! 2 overdue, 0 due today. Press 5.",
    ),
    (
      "cLee\t2026-12-28\r",
      `! 0 overdue, 1 due today. Copied "Served" as "Lee".`,
      "! 2 overdue, 0 due today. Press 5.",
    ),
    (
      "{down.repeat(3)}cLee\t2027-01-08\r",
      `! 1 overdue, 0 due today. 1 still fixed by order. Copied "Hearing" as "Lee".`,
      "! 2 overdue, 0 due today. Press 5.",
    ),
  )
  var clerk = Clerk.in_january(matters())
  expect message(clerk.press(keys)) == thursday
  clerk.app.today += 1
  expect message(clerk.press("")) == friday
}

test "when the date turns, any other message stays, and so does the lack of one" {
  (keys, thursday) = each(
    ("eTrial\r", `Added "Trial".`),
    ("e1 overdue, 0 due today\r", `Added "1 overdue, 0 due today".`),
    ("{down.repeat(3)}cLee\r", `! 1 still fixed by order. Copied "Hearing" as "Lee".`),
    ("u", "There's nothing to undo."),
    (down, ""),
  )
  var clerk = Clerk.in_january(matters())
  expect message(clerk.press(keys)) == thursday
  clerk.app.today += 1
  expect message(clerk.press("")) == thursday
}

test "a new deadline is warned of by the day that its form is saved, not the day it was opened" {
  var clerk = Clerk.in_january(matters())
  _ = clerk.press("aAnswer{first_rule}")
  clerk.app.today += 1
  expect message(clerk.press("\r")) == `! This is already past. Added "Answer".`
  expect clerk.selection().starts_with("└ Answer Thu 2027-01-07")
}

test "a day done that's left in its form past midnight is saved as it's shown" {
  var clerk = Clerk.in_january(matters())
  _ = clerk.press_on(opposition, "f")
  clerk.app.today += 1
  expect message(clerk.press("\r")) == `Marked "Opposition" done on Thu 2027-01-07.`
  expect clerk.selection() == "└ Opposition Thu 2027-01-07 DONE 2027-01-07"
}

test "undo goes back a change at a time, and issues a notice of its own" {
  var clerk = Clerk(lawsuit())
  _ = clerk.press("d +1\r\rxy\r")
  restored = clerk.press("u")
  expect restored.contains(`Undid this change: Removed "Service".`) and restored.contains("ADDED")
  expect clerk.press("\ru").contains("NEWLY EARLIER")
  expect saved_docket().plan == lawsuit().plan and clerk.app.notices().size == 4
  expect clerk.press("\ru").contains("There's nothing to undo.")
}

test "an undo that can't be saved can be tried again" {
  var clerk = Clerk(lawsuit())
  _ = clerk.press("d +1\r\r")
  Fs.free_bytes = 0
  expect clerk.press("u").contains("Not saved")
  Fs.free_bytes = 1 << 30
  _ = clerk.press("u")
  expect saved_docket().plan == lawsuit().plan
}

test "undo goes back through the last 100 changes, and no further" {
  var clerk = Clerk(lawsuit())
  for number in 1..=101 {
    clerk.app.attempt(:put_holiday(on("2030-01-01") + number, "Recess"))
  }

  for _ in 0..100 { clerk.app.undo() }
  expect clerk.press("u").contains("There's nothing to undo.")
  expect saved_docket().plan.calendar.holidays.keys() == [on("2027-05-31"), on("2030-01-02")]
}

test "once something else has rewritten the file, a change is refused and gets no notice" {
  var clerk = Clerk(lawsuit())
  _ = clerk.press("d +1\r\r")
  io.save("firm/docket.json", "edited")
  expect clerk.press(each("d +1\r", "u")).contains("docket.json has changed on the disk.")
  expect clerk.app.notices().size == 1 and io.read_text("firm/docket.json") == "edited"
}

// Each of these gets somewhere, which a random key seldom does.
table Keys    | typed: Str {
  outline     | "1"
  rules       | "2"
  calendar    | "3"
  notices     | "4"
  due         | "5"
  next        | "\x1b[B"
  previous    | "\x1b[A"
  last        | "\x1b[F"
  tab         | "\t"
  enter       | "\r"
  cancel      | "\x1b"
  space       | " "
  event       | "eEvent\t2027-05-14\r"
  start_copy  | "c"
  copy_event  | "cCopy\t2027-05-03\r"
  add         | "aTask\t\x1b[B\r"
  add_order   | "aOrder\t2027-05-17\r"
  add_holiday | "3aStorm\t2027-05-13\r"
  add_rule    | "2aShort\t3\r"
  date        | "d"
  postpone    | "d +3\r"
  hasten      | "d -9\r"
  undate      | "d\x15\r"
  order       | "d\x152027-05-15\r"
  rename      | "\r again\r"
  move        | "m"
  move_down   | "m\x1b[B\x1b[B\x1b[B\r"
  mark        | "f"
  finish      | "f\r"
  restart     | "f -2\t\x1b[C\r"
  reopen      | "f\x15\r"
  why         | "w"
  remove      | "x"
  confirm     | "xy"
  undo        | "u"
  print       | "p"
}

// Splits what's typed into its keys, since a few of them can make more than one change.
fn Keys.one_by_one(self) -> List<Text> {
  var keys = List<Text>(), rest = @typed
  while not rest.is_empty() {
    size = if rest.starts_with("\x1b[") { 3 } else { 1 }
    keys.push(rest[..size])
    rest = rest[size..]
  }

  keys
}

test "whatever is typed, the screen shows what's saved, and each change has just the right notice" (
  script: List<Keys>,
) {
  set_time_limit(120s)
  var clerk = Clerk(lawsuit())
  clerk.session.resize((100, 60))
  for key in script.first_items(40).flat_map(keys => keys.one_by_one()) {
    before = copy clerk.app
    screen = clerk.press(key)
    is_undo = key == "u" and before.form is none
    expect_notice(before, clerk.app, is_undo)
    expect_orders_kept(before, clerk.app, is_undo)
    expect_marks_kept(before, clerk.app, is_undo)
    expect_shown(clerk.app, screen)

    // Every screen is drawn again soon, with no key, in case the day has changed.
    expect clerk.session.next_timeout() is some(wait) and wait <= 1s

    saved = Folder.open("firm").records
    expect saved.docket.plan == clerk.app.docket().plan and saved.notices == clerk.app.notices()
  }
}

// It goes by the words on the screen, so it covers any message, however that's made.
test "whatever was typed last, no message says what's due by another day" {
  set_time_limit(120s)
  var clerk = Clerk(each(lawsuit(), matters()))
  clerk.app = App.start(Folder.open("firm"), on("2027-05-13"))
  clerk.app.entry_row = each(0, 3, 4)
  var shown = message(clerk.press(if each(false, true) { each(Keys.all).typed } else { "" }))

  // The machine may sleep for days, and its clock may be set back.
  for days_passed in [0, 1, 11, 0, -30, 30] {
    clerk.app.today += days_passed
    if days_passed != 0 and ["past", "overdue", "today"].any(word => shown.contains(word)) {
      shown = message_at_a_start(clerk.app.today)
    }

    expect message(clerk.press("")) == shown
  }
}

fn message_at_a_start(today: Day) -> Text {
  var clerk = Clerk {
    app: App.start(Folder.open("firm"), today),
    session: ui.Session.new((80, 24)),
  }

  message(clerk.press(""))
}

test "however many days a preview is left open, it says what the notice then does" {
  var clerk = Clerk(lawsuit())
  _ = clerk.press(down.repeat(4) + each("x", "m{home}", "m{home}{down}", "m{down}{down}", "m{end}"))
  clerk.app.today += each(-7..=21)
  _ = clerk.press("")
  before = copy clerk.app
  _ = clerk.press(if before.sheet is some(:removing(_, _)) { "y" } else { "\r" })
  expect clerk.app.docket().plan != before.docket().plan
  expect_notice(before, clerk.app, false)
}

fn expect_notice(before: App, after: App, is_undo: Bool) {
  is_new_entry = after.docket().outline.size > before.docket().outline.size and not is_undo
  lines = model_notice.lines(before.docket(), after.docket(), before.today)
  if is_new_entry or lines.is_empty() {
    expect after.notices() == before.notices()
  } else {
    count = before.notices().size
    expect after.notices().size == count + 1 and after.notices()[..count] == before.notices()
    expect after.notices()[count].lines == lines and after.sheet == :notice(count)
  }

  // A move or a removal does what its preview said.
  if after.docket().plan != before.docket().plan and preview_of(before) is some(preview) {
    expect preview == if lines.is_empty() { :no_effect } else { :affects(Frozen.of(lines)) }
  }
}

fn preview_of(app: App) -> Preview? {
  match try app.sheet {
    :moving(move) => move.preview
    :removing(_, preview) => preview
    else => none
  }
}

// An ordered date changes only by an undo, or to what's typed in that deadline's own form.
fn expect_orders_kept(before: App, after: App, is_undo: Bool) {
  for id, entry in before.docket().plan.entries {
    day = entry.ordered_day() else continue
    is_retyped =
      before.form is some(:deadline(form)) and form.id == id and form.ordered != days.plain(day)
    if after.docket().has(id) and not is_undo and not is_retyped {
      expect after.docket().date(id) == day
    }
  }
}

// A mark comes, goes or changes only by an undo, or by that deadline's own form for it.
fn expect_marks_kept(before: App, after: App, is_undo: Bool) {
  for id in after.docket().outline {
    is_remarked = before.form is some(:mark(form)) and form.id == id
    if not is_undo and not is_remarked {
      expect after.docket().mark(id) == before.docket().mark(id)
    }
  }
}

// The outline and the Due page have each entry's title and date, and an open notice has its lines,
// as far as they fit.
fn expect_shown(app: App, screen: Str) {
  if app.form is not none { return }
  if app.sheet is some(:notice(index)) {
    expect squeezed(screen).contains(squeezed(app.notices()[index].lines.first_items(30).join(" ")))
  } else if app.sheet is none and app.page is :outline {
    rows = screen.lines()[3..]
    for row, id in app.docket().outline.first_items(40) {
      expect rows[row].contains(squeezed(app.docket().entry(id).title.first_bytes(30)))
      expect rows[row].contains(model_notice.shown(app.docket().date(id)))
    }
  } else if app.sheet is none and app.page is :due {
    var lines = screen.lines()[2..], section = ""
    for (heading, id) in model_due.rows(app.docket(), app.today).first_items(40) {
      if heading != section {
        expect lines[0].starts_with(heading)
        (lines, section) = (lines[1..], heading)
      }

      expect lines[0].starts_with(model_notice.shown(app.docket().date(id)))
      expect lines[0].contains(squeezed(app.docket().entry(id).title.first_bytes(30)))
      lines = lines[1..]
    }
  }
}

test "whatever list was scrolled before, the next one that's shown starts at its first line" {
  set_time_limit(120s)
  var clerk = Clerk(crowded_lawsuit())
  _ = clerk.press(down + each("m{end}\t{end}\t", "x{end}", "w{end}", "d2027-05-20\r{end}"))
  for _ in 0..2 {
    was_open = copy clerk.app.sheet
    screen = clerk.press(each(up, down, "\r", escape, "m", "x", "w", "u"))
    if clerk.app.sheet != was_open and first_line(clerk.app) is some(line) {
      expect screen.contains(line)
    }
  }
}

fn first_line(app: App) -> Text? {
  if preview_of(app) is some(:affects(lines)) { return lines[0] }
  match try app.sheet {
    :notice(index) => app.notices()[index].lines[0]
    :why(_, lines) => lines[0].text(app.docket().plan.calendar)
    else => none
  }
}

test "a page's keys do nothing while a dialog is open, even outside a text field" {
  var clerk = Clerk(lawsuit())
  _ = clerk.press("d +1\r\raTask\t")
  saved = saved_docket()
  _ = clerk.press(each("q", "u", "x", "m", "e", "c", "2"))
  expect clerk.app.form is some(:deadline(form)) and form.title == "Task"
  expect clerk.app.sheet is none and clerk.app.page is :outline
  expect saved_docket().plan == saved.plan and not clerk.session.has_quit()
}

test "every screen can be drawn in a tiny terminal" {
  var clerk = Clerk(lawsuit())
  clerk.session.resize(each((1, 1), (20, 5)))
  _ = clerk.press(
    each("", "2a", "3a", "4", "5", "5f\r", "a", "c", "{down}m", "{down}w", "{down}f", "x", "d +1\r")
  )
  expect not clerk.session.has_quit()
}
