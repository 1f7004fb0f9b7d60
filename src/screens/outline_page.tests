import io
import system { FakeDisk }
import /src/cautions
import /src/clerk {
  Clerk, clear, down, end, first_rule, home, margin, run_together, saved_docket, up,
}
import /src/counting { Rule }
import /src/docket { Docket }
import /src/plan { Entry, NamedRule }
import /src/samples {
  applied, brief, briefing, counted, crowded_lawsuit, done_on, errata, event, hearing, lawsuit,
  long_name, long_title, matters, motion, on, other_long_title, reply, response_rule, served, trial,
}

with Fs, Disk, FileInfo, FileControl = FakeDisk.new()

test "an empty docket says how to begin" {
  var clerk = Clerk(Docket.empty())
  expect clerk.press("").contains("This docket has no events yet.")
}

test "the outline shows what's counted, ordered and undated" {
  var clerk = Clerk(lawsuit())
  screen = clerk.press(down)
  expect screen.contains("└ Answer Thu 2027-05-13 10 calendar days after")
  expect screen.contains("└ Exhibits Thu 2027-05-20 FIXED BY ORDER")
  expect screen.contains("Trial UNDATED")
  expect screen.contains(`Response: 10 calendar days after "Service". A closed day rolls later.`)
}

test "an odd date is marked, and its row says why" {
  var clerk = Clerk(applied(lawsuit(), :put_holiday(on("2027-05-20"), "Storm")))
  screen = clerk.press(down.repeat(5))
  expect screen.contains("Thu 2027-05-20 !") and screen.contains("! This is a closed day: Storm.")
}

test "the outline's keys all fit on the screen" {
  var clerk = Clerk.in_january(briefing())
  keys = clerk.press("").lines()[23]
  expect keys.contains("f done") and keys.ends_with("q quit")
}

test "the help has c on an event and m on a deadline, in one line" {
  (id, key) = each((served, "c copy"), (reply, "m move"))
  var clerk = Clerk.in_january(briefing())
  expect clerk.press_on(id, "").lines()[23]
    == "e event a add enter edit d date f done {key} w why x del u undo q quit"
}

test "selecting either of two names that are cut alike shows it whole" {
  var clerk = Clerk.in_january(motion())
  second = clerk.press("a{long_title}{first_rule}\r{home}a{other_long_title}{first_rule}\r")
  expect second.count("Plaintiff's opposition to defend…") == 2
  expect second.contains(other_long_title) and not second.contains(long_title)
  first = clerk.press(up)
  expect first.contains(long_title) and not first.contains(other_long_title)
}

test "a name is repeated beneath the outline just when its row cuts it" {
  var clerk = Clerk(each(lawsuit(), crowded_lawsuit()))
  clerk.session.resize((each(80, 85), 24))
  (row, letter) = each(("", "W"), (down.repeat(2), "W"), (down, "答"))
  _ = clerk.press(row)
  id = clerk.app.selected_entry() else panic("there are entries")
  for count in 10..45 {
    name = letter.repeat(count)
    clerk.app.attempt(:edit_entry(id, Entry { ..clerk.app.docket().entry(id), title: name }))
    clerk.app.status = :quiet  // It would name the entry too.
    expect run_together(clerk.press("")).count(name) == 1
  }
}

// Every name that the row's details quote is long, and it's the last of more rows than fit. If
// it's done, so is its trigger, which adds the most words.
fn long_winded(piece: Str, is_ordered: Bool, is_done: Bool) -> Clerk {
  rule = Rule { count: 1, unit: :calendar_days, way: :earlier, roll: :later }
  name = long_name("N", piece)
  last = if is_ordered {
    Entry { title: name, timing: :deadline(trial, :ordered(on("2028-06-06"), response_rule)) }
  } else {
    counted(name, trial, response_rule)
  }

  var plan = crowded_lawsuit().plan
  plan.rules[response_rule] = NamedRule { name: long_name("R", "rule "), rule }
  if is_ordered {
    plan.calendar.holidays[on("2028-06-06")] = long_name("H", piece)
  }

  plan.entries[trial] = event(long_name("T", piece), on("2028-06-05"))
  id = plan.unused_entry_ids(1, Set())[0]
  plan.entries[id] = last
  if is_done {
    plan.entries[trial].timing = :deadline(hearing, :counted(response_rule))
    plan.marks[trial] = done_on("2028-06-05", :day_done)
    plan.marks[id] = done_on("2027-05-01", :day_done)
  }

  Clerk(Docket.new(plan))
}

test "a name of 150 characters is shown whole at 80 by 24, with its row, its cautions and its rule" {
  piece = each("motion to strike ", "x", "{"y".repeat(39)} ", "répliqué ", "答辩")
  is_done = each(false, true)
  var clerk = long_winded(piece, each(false, true), is_done)
  screen = clerk.press(end)
  (docket, id) = (clerk.app.docket(), clerk.app.selected_entry() else panic("there are entries"))
  warnings = cautions.all(docket, id)
  expect warnings.size == 2
  for text in [long_name("N", piece), explanation.summary(docket, id)] + warnings {
    expect run_together(screen).contains(run_together(text))
  }

  expect run_together(screen).contains(run_together("count from the day done.")) == is_done
  expect screen.contains("└ N")
  expect run_together(clerk.press("m")).contains(run_together(long_name("T", piece)))
}

test "a name that fills the screen leaves its row and its rule in view" {
  var clerk = Clerk.in_january(motion())
  screen = clerk.press("a{"word ".repeat(500)}{first_rule}\r")
  expect screen.contains("└ word word") and screen.contains("A closed day rolls later.")
  expect clerk.press("aAnswer{first_rule}\r").contains("└ Answer Thu 2027-06-24")
}

test "below the eighth level, a row has its level's number and is indented no further" {
  var clerk = Clerk.in_january(matters())
  _ = clerk.press_on(reply, "")
  for level in 3..=10 { _ = clerk.press("aStep {level}{first_rule}\r") }
  indent = "│{"  ".repeat(7)}"
  for (name, date) in [
    ("└ Step 8", "Mon 2027-03-22"),
    ("└9 Step 9", "Thu 2027-04-01"),
    ("└10 Step 10", "Mon 2027-04-12"),
  ] {
    expect clerk.press("").contains("{name} {date}")
    expect clerk.press_exactly("").contains(indent + name)
  }

  _ = clerk.press("5{end}")
  expect clerk.selection() == "Mon 2027-04-12 Step 10 (Served)"
}

test "a row's cautions follow a single mark beneath a list, and have a line each on a page" {
  var clerk = Clerk.in_january(matters())
  closed = "This is a closed day: Saturday."
  overtaken = `This isn't before "Hearing", as its rule intends.`
  _ = clerk.press_on(brief, "d{clear}2027-01-23\r")
  expect clerk.notice()[1..5] == [
    "  Sat 2027-01-23  Brief (Hearing)",
    "{margin}was Tue 2027-01-19, so 4 days later",
    "{margin}! {closed}",
    "{margin}! {overtaken}",
  ]
  expect saved_docket().date(errata) == on("2027-02-02")

  for keys in ["\r", "5{end}{up}"] {
    expect clerk.press(keys).replace("\n", " ").contains("! {closed} {overtaken}")
    expect clerk.selection().contains("Brief")
  }

  _ = clerk.press("p")
  due_margin = " ".repeat(20)
  expect io.read_text("firm/due-2027-01-07.txt")
    .contains("Brief (Hearing)\n{due_margin}! {closed}\n{due_margin}! {overtaken}\n")
}
