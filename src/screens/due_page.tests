import io
import system { FakeDisk }
import /src/clerk { Clerk, clear, down, end, escape, first_rule, home, right, run_together, up }
import /src/model_due
import /src/plan { Entry }
import /src/samples {
  briefing, crowded_lawsuit, event, exhibits, lead_rule, long_name, matters, motion, on, served,
  transcript, trial,
}

with Fs, Disk, FileInfo, FileControl = FakeDisk.new()

// The headings and rows on the screen.
fn listed(screen: Str) -> List<Text> {
  lines = screen.lines()[2..]
  end_of_list = lines.find_where(line => line.is_empty() or line.starts_with("─")) else lines.size
  lines[..end_of_list].map(line => "{line}")
}

test "the page lists what's due, and follows the date as it turns" {
  var clerk = Clerk.in_january(briefing())
  undated: List<Text> = ["UNDATED", "UNDATED Trial", "UNDATED Exhibits (Trial)"]
  expect listed(clerk.press("5"))
    == [
      "OVERDUE",
      "Tue 2027-01-05 Brief (Hearing)",
      "TODAY",
      "Thu 2027-01-07 Opposition (Served)",
      "NEXT 14 DAYS",
      "Mon 2027-01-18 Reply (Served)",
      "Thu 2027-01-21 Hearing",
      "LATER",
      "Fri 2027-01-22 Transcript (Hearing)",
    ] + undated

  clerk.app.today += 1
  expect listed(clerk.press(""))
    == [
      "OVERDUE",
      "Tue 2027-01-05 Brief (Hearing)",
      "Thu 2027-01-07 Opposition (Served)",
      "NEXT 14 DAYS",
      "Mon 2027-01-18 Reply (Served)",
      "Thu 2027-01-21 Hearing",
      "Fri 2027-01-22 Transcript (Hearing)",
    ] + undated
}

test "the selection visits each row both ways, and no heading" {
  var clerk = Clerk.in_january(briefing())
  rows =
    listed(clerk.press("5")).filter(line => line.contains("2027") or line.starts_with("UNDATED "))
  for (key, visited) in [(down, rows), (up, rows.reversed())] {
    for row in visited {
      expect clerk.selection() == row
      _ = clerk.press(key)
    }

    expect clerk.selection() == visited.last()
  }
}

test "a row that's marked done leaves, the next is selected, and an undo puts it back" {
  var clerk = Clerk.in_january(briefing())
  expect listed(clerk.press("5f\r"))[0] == "TODAY" and clerk.app.notices().is_empty()
  expect clerk.selection() == "Thu 2027-01-07 Opposition (Served)"
  expect clerk.press("1").contains("Brief Tue 2027-01-05 DONE LATE 2027-01-07")
  expect listed(clerk.press("5u"))[..2] == ["OVERDUE", "Tue 2027-01-05 Brief (Hearing)"]
  expect clerk.selection() == "Thu 2027-01-07 Opposition (Served)"
}

test "the next row is selected even if the change puts another in its place" {
  var clerk = Clerk.in_january(briefing())
  _ = clerk.press_on(transcript, "d{clear}2027-01-11\r\r")
  expect clerk.press("5{down}f{clear}2026-12-20\t{right}\r").contains("NEWLY EARLIER")
  expect listed(clerk.press("\r"))[1] == "Wed 2026-12-30 Reply (Served)"
  expect clerk.selection() == "Mon 2027-01-11 Transcript (Hearing)"
}

// Transcript is selected on the Due page, and then removed in the outline.
fn without_transcript() -> Clerk {
  var clerk = Clerk.in_january(matters())
  _ = clerk.press("5{end}{up}")
  expect clerk.selection() == "Fri 2027-01-22 Transcript (Hearing)"
  _ = clerk.press_on(transcript, "xy\r")
  clerk
}

test "when the selected entry is removed, the next is selected, and not one that's added since" {
  var clerk = without_transcript()
  keys = each("eTrial\t2027-01-08\r", "cLee served\t2027-02-03\r", "aAnswer{first_rule}\r")
  _ = clerk.press_on(served, "{keys}5")
  expect clerk.selection() == "Fri 2027-01-29 Errata (Hearing)"
}

test "a removal that's undone before the page is seen again leaves the selection where it was" {
  var clerk = without_transcript()
  _ = clerk.press(each("", "eTrial\t2027-01-08\ru\r") + "u\r5")
  expect clerk.selection() == "Fri 2027-01-22 Transcript (Hearing)"
}

// Changes in the outline. Each u8 picks a row, counting from the last.
type Edit = add_event | add_deadline(u8) | copy_event(u8) | remove(u8) | undo

fn Edit.keys(self, name: Str, row_count: Size) -> Text {
  (row, keys): (u8, Text) = match self {
    :add_event => (0, "e{name}\t2027-01-08\r")
    :add_deadline(picked) => (picked, "a{name}{first_rule}\r")
    :copy_event(picked) => (picked, "c{name}\t2027-02-03\r")
    :remove(picked) => (picked, "xy")
    :undo => (0, "u")
  }

  "1{end}{up.repeat(Int(row) % max(row_count, 1))}{keys}"
}

// Each row's name, which is its own if its event's is. The tests know entries by this and not by
// id.
fn due_names(app: App) -> List<Text> {
  model_due.rows(app.docket(), app.today).map(row => app.docket().full_title(row.1))
}

test "whatever comes and goes between two looks, no entry is taken for another" (
  visits: List<(u8, List<Edit>)>,
) {
  set_time_limit(120s)
  var clerk = Clerk.in_january(matters()), count = 0
  var name_of = Map.of(clerk.app.docket().outline, id => (id, clerk.app.docket().full_title(id)))
  for (rows_up, edits) in visits.first_items(3) {
    before = due_names(clerk.app)
    if before.is_empty() { return }
    row = before.size - 1 - Int(rows_up) % before.size
    _ = clerk.press("5{home}{down.repeat(row)}")
    for change in edits.first_items(4) {
      count += 1
      keys = change.keys("New {count}", clerk.app.docket().outline.size)
      if clerk.app.docket().outline.is_empty() and change is not :add_event | :undo { continue }
      _ = clerk.press(keys)
      if clerk.app.sheet is not none { _ = clerk.press("\r") }

      // Whatever else remembers an id, it still means the same entry.
      for id in clerk.app.docket().outline {
        name = clerk.app.docket().full_title(id)
        expect name_of.get_or_insert(id, name) == name
      }
    }

    after = due_names(clerk.app)
    expected = before[row..].first_where(name => after.has(name)) else after.last() else return
    _ = clerk.press("5")
    expect clerk.selection().ends_with(" {expected}")
  }
}

test "as events pass, the selection stays on its row, or goes on to the next" {
  var clerk = Clerk.in_january(briefing())
  _ = clerk.press("5{down.repeat(each(3, 4))}")
  clerk.app.today = on("2027-01-22")
  expect clerk.selection() == "Fri 2027-01-22 Transcript (Hearing)"
}

test "an undated deadline that's done leaves, and its new dependent is listed and can be gone to" {
  var clerk = Clerk.in_january(briefing())
  expect not listed(clerk.press("5{end}f\t{right}\r")).has("UNDATED Exhibits (Trial)")
  expect clerk.selection() == "UNDATED Trial"
  expect clerk.press_on(exhibits, "").contains("Exhibits UNDATED DONE 2027-01-07")
  expect listed(clerk.press("aObjections{first_rule}\r{home}5"))[5..7]
    == ["Mon 2027-01-18 Reply (Served)", "Mon 2027-01-18 Objections (Trial)"]
  _ = clerk.press("{home}{down.repeat(3)}\r")
  expect clerk.app.page is :outline and clerk.app.form is none
  expect clerk.selection() == "└ Objections Mon 2027-01-18 10 calendar days after"
}

test "an explanation, a cancelled form and a refusal all come back to the same row" {
  var clerk = Clerk.in_january(briefing())
  page = clerk.press("5{down.repeat(2)}")
  expect clerk.press("w").contains(`Why "Reply" is Mon 2027-01-18`) and clerk.press("\r") == page
  expect clerk.press("f").contains(`Mark "Reply" done`) and clerk.press(escape) == page
  expect clerk.press("{down}f").contains("Only a deadline can be marked done")
  expect clerk.selection() == "Thu 2027-01-21 Hearing"
}

test "an empty list says so" {
  var clerk = Clerk.in_january(motion())
  clerk.app.today = on("2027-06-04")
  expect clerk.press("5f\rf\r").contains("Nothing is due.")
  expect clerk.press("\rfw{down}").contains("Nothing is due.")
  _ = clerk.press("u")
  expect clerk.selection() == "Mon 2027-06-14 Reply (Hearing)"
}

test "a row has the outline's mark, and its cautions are beneath the list" {
  var clerk = Clerk.in_january(briefing())
  screen = clerk.press("3aStorm\t2027-01-05\r\r5")
  expect clerk.selection() == "Tue 2027-01-05 ! Brief (Hearing)"
  expect screen.contains("Brief (Hearing)\n! This is a closed day: Storm.")
}

test "a print is named for today, and leaves an earlier one with other text as it was" {
  page = """
    Due list, Thu 2027-01-07

    OVERDUE
      Tue 2027-01-05    Brief (Hearing)

    TODAY
      Thu 2027-01-07    Opposition (Served)

    NEXT 14 DAYS
      Mon 2027-01-18    Reply (Served)
      Thu 2027-01-21    Hearing

    LATER
      Fri 2027-01-22    Transcript (Hearing)

    UNDATED
      UNDATED           Trial
      UNDATED           Exhibits (Trial)

    """
  var clerk = Clerk.in_january(briefing())
  for _ in 0..2 {
    expect clerk.press("5p").contains("Printed to firm/due-2027-01-07.txt")
  }

  expect io.list_names("firm") == ["docket.json", "due-2027-01-07.txt"]

  expect clerk.press("f\rp").contains("Printed to firm/due-2027-01-07-2.txt")
  expect io.read_text("firm/due-2027-01-07-2.txt")
    == page.replace("OVERDUE\n  Tue 2027-01-05    Brief (Hearing)\n\n", "")
  expect io.read_text("firm/due-2027-01-07.txt") == page

  clerk.app.today += 1
  expect clerk.press("p").contains("Printed to firm/due-2027-01-08.txt")
}

test "a print has the rows that aren't on the screen, or says that it failed" {
  var clerk = Clerk(crowded_lawsuit())
  Fs.free_bytes = 0
  expect clerk.press("5p").contains("Not printed")
  Fs.free_bytes = 1 << 30
  _ = clerk.press("p")
  expect io.read_text("firm/due-2027-05-01.txt").count("Task") == 100
}

// The last of more rows than fit is selected, and its name and cautions quote these names.
fn long_winded(name: Str, trigger: Str, holiday: Str) -> Clerk {
  var plan = crowded_lawsuit().plan
  plan.calendar.holidays[on("2028-06-06")] = holiday
  plan.entries[trial] = event(trigger, on("2028-06-05"))
  plan.entries[plan.unused_entry_ids(1, Set())[0]] = Entry {
    title: name,
    timing: :deadline(trial, :ordered(on("2028-06-06"), lead_rule)),
  }

  var clerk = Clerk(Docket.new(plan))
  _ = clerk.press("5{end}")
  clerk
}

test "names of 150 characters are shown whole at 80 by 24, with the row and its cautions" {
  piece = each("motion to strike ", "x", "{"y".repeat(39)} ", "répliqué ", "答辩")
  (name, trigger) = (long_name("N", piece), long_name("T", piece))
  var clerk = long_winded(name, trigger, long_name("H", "holiday "))
  expect run_together(clerk.press("")).contains(
    run_together(
      "{name} ({trigger}) ! This is a closed day: {long_name("H", "holiday ")}. This isn't before \"{trigger}\", as its rule intends."
    )
  )
  expect clerk.selection().starts_with("Tue 2028-06-06 ! N")
}

test "a name that's too long for the screen scrolls, as far as its last caution" {
  var clerk = long_winded("First {"word ".repeat(500)}", "Trial", "Storm")
  expect clerk.press("").contains("go back to the list.\nFirst word")
  expect run_together(clerk.press("\t{end}")).contains(run_together("as its rule intends."))
  _ = clerk.press("\t{up}")
  expect clerk.selection() == "Mon 2028-06-05 Trial"
}
