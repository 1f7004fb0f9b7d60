// Types generated keys, and checks after each one that the rules still hold.
import system { FakeDisk }
import ./app { App, Preview }
import ./clerk { Clerk, squeezed }
import ./days
import ./folder { Folder }
import ./model_due
import ./model_notice
import ./samples { lawsuit }

with Fs, Disk, FileInfo, FileControl = FakeDisk.new()

// Each of these gets somewhere, which a random key seldom does.
pub table Keys | typed: Str {
  outline      | "1"
  rules        | "2"
  calendar     | "3"
  notices      | "4"
  due          | "5"
  next         | "\x1b[B"
  previous     | "\x1b[A"
  last         | "\x1b[F"
  tab          | "\t"
  enter        | "\r"
  cancel       | "\x1b"
  space        | " "
  event        | "eEvent\t2027-05-14\r"
  start_copy   | "c"
  copy_event   | "cCopy\t2027-05-03\r"
  add          | "aTask\t\x1b[B\r"
  add_order    | "aOrder\t2027-05-17\r"
  add_holiday  | "3aStorm\t2027-05-13\r"
  add_rule     | "2aShort\t3\r"
  date         | "d"
  postpone     | "d +3\r"
  hasten       | "d -9\r"
  undate       | "d\x15\r"
  order        | "d\x152027-05-15\r"
  rename       | "\r again\r"
  move         | "m"
  move_down    | "m\x1b[B\x1b[B\x1b[B\r"
  mark         | "f"
  finish       | "f\r"
  restart      | "f -2\t\x1b[C\r"
  reopen       | "f\x15\r"
  why          | "w"
  remove       | "x"
  confirm      | "xy"
  undo         | "u"
  print        | "p"
}

// Splits what's typed into its keys, since a few of them can make more than one change.
fn Keys.one_by_one(self) -> List<Text> {
  var keys = List<Text>(), rest = @typed
  while not rest.is_empty() {
    size = if rest.starts_with("\x1b[") { 3 } else { 1 }
    keys.push(rest[..size])
    rest = rest[size..]
  }

  keys
}

test "whatever is typed, the screen shows what's saved, and each change has just the right notice" (
  script: List<Keys>,
) {
  set_time_limit(120s)
  var clerk = Clerk(lawsuit())
  clerk.session.resize((100, 60))
  for key in script.first_items(40).flat_map(keys => keys.one_by_one()) {
    before = copy clerk.app
    screen = clerk.press(key)
    is_undo = key == "u" and before.form is none
    expect_notice(before, clerk.app, is_undo)
    expect_orders_kept(before, clerk.app, is_undo)
    expect_marks_kept(before, clerk.app, is_undo)
    expect_shown(clerk.app, screen)

    // Every screen is drawn again soon, with no key, in case the day has changed.
    expect clerk.session.next_timeout() is some(wait) and wait <= 1s

    saved = Folder.open("firm").records
    expect saved.docket.plan == clerk.app.docket().plan and saved.notices == clerk.app.notices()
  }
}

pub fn expect_notice(before: App, after: App, is_undo: Bool) {
  is_new_entry = after.docket().outline.size > before.docket().outline.size and not is_undo
  lines = model_notice.lines(before.docket(), after.docket(), before.today)
  if is_new_entry or lines.is_empty() {
    expect after.notices() == before.notices()
  } else {
    count = before.notices().size
    expect after.notices().size == count + 1 and after.notices()[..count] == before.notices()
    expect after.notices()[count].lines == lines and after.sheet == :notice(count)
  }

  // A move or a removal does what its preview said.
  if after.docket().plan != before.docket().plan and preview_of(before) is some(preview) {
    expect preview == if lines.is_empty() { :no_effect } else { :affects(Frozen.of(lines)) }
  }
}

pub fn preview_of(app: App) -> Preview? {
  match try app.sheet {
    :moving(move) => move.preview
    :removing(_, preview) => preview
    else => none
  }
}

// An ordered date changes only by an undo, or to what's typed in that deadline's own form.
fn expect_orders_kept(before: App, after: App, is_undo: Bool) {
  for id, entry in before.docket().plan.entries {
    day = entry.ordered_day() else continue
    is_retyped =
      before.form is some(:deadline(form)) and form.id == id and form.ordered != days.plain(day)
    if after.docket().has(id) and not is_undo and not is_retyped {
      expect after.docket().date(id) == day
    }
  }
}

// A mark comes, goes or changes only by an undo, or by that deadline's own form for it.
fn expect_marks_kept(before: App, after: App, is_undo: Bool) {
  for id in after.docket().outline {
    is_remarked = before.form is some(:mark(form)) and form.id == id
    if not is_undo and not is_remarked {
      expect after.docket().mark(id) == before.docket().mark(id)
    }
  }
}

// The outline and the Due page have each entry's title and date, and an open notice has its lines,
// as far as they fit.
fn expect_shown(app: App, screen: Str) {
  if app.form is not none { return }
  if app.sheet is some(:notice(index)) {
    expect squeezed(screen).contains(squeezed(app.notices()[index].lines.first_items(30).join(" ")))
  } else if app.sheet is none and app.page is :outline {
    rows = screen.lines()[3..]
    for row, id in app.docket().outline.first_items(40) {
      expect rows[row].contains(squeezed(app.docket().entry(id).title.first_bytes(30)))
      expect rows[row].contains(model_notice.shown(app.docket().date(id)))
    }
  } else if app.sheet is none and app.page is :due {
    var lines = screen.lines()[2..], section = ""
    for (heading, id) in model_due.rows(app.docket(), app.today).first_items(40) {
      if heading != section {
        expect lines[0].starts_with(heading)
        (lines, section) = (lines[1..], heading)
      }

      expect lines[0].starts_with(model_notice.shown(app.docket().date(id)))
      expect lines[0].contains(squeezed(app.docket().entry(id).title.first_bytes(30)))
      lines = lines[1..]
    }
  }
}
