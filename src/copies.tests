import system { FakeDisk }
import ./app { App }
import ./clerk { Clerk, down, escape, margin, message, saved_docket }
import ./folder { Folder }
import ./random_changes { Step }
import ./samples {
  Offset, applied, brief, counted, done_on, errata, event, hearing, lawsuit, lead_rule, matters,
  nearby, on, opposition, reply, rows, served, transcript,
}

with Fs, Disk, FileInfo, FileControl = FakeDisk.new()

fn copied(docket: Docket, original: EntryId, date: Day?) -> Docket {
  applied(docket, :copy_event(EventCopy { original, title: "Lee", date }))
}

test "a copy comes last, and is counted from its own event" {
  expect rows(copied(matters(), served, on("2027-02-03")))
    == rows(matters())
      + ["Lee Wed 2027-02-03", "  Opposition Mon 2027-02-15", "    Reply Thu 2027-02-25"]
}

test "the copy of an order is counted by its rule, and keeps its date only if it has none" {
  expect rows(copied(matters(), hearing, on("2027-03-04")))
    == rows(matters()) + [
      "Lee Thu 2027-03-04",
      "  Brief Thu 2027-02-25",
      "    Errata Mon 2027-03-08",
      "  Transcript Fri 2027-01-22 by order",
    ]
}

test "an undated copy has dates only at and below an order that it kept" {
  moved = applied(matters(), :move(reply, transcript))
  expect rows(copied(moved, hearing, none))[7..] == [
    "Lee UNDATED",
    "  Brief UNDATED",
    "    Errata UNDATED",
    "  Transcript Fri 2027-01-22 by order",
    "    Reply Mon 2027-02-01",
  ]
}

test "the copy of a done deadline is open, and its dependents count from its due date" {
  done =
    applied(matters(), :put_mark(opposition, done_on("2027-01-04", each(:due_date, :day_done))))
  after = copied(done, served, on("2027-02-03"))
  expect after.plan.marks == done.plan.marks
  expect rows(after) == rows(done) + rows(copied(matters(), served, on("2027-02-03")))[7..]
}

test "copies count as entered in the outline's order, and not in the originals'" {
  after = copied(applied(matters(), :move(opposition, errata)), hearing, none)
  [lee, _, _, new_opposition, _, _] = after.outline[7..] else panic("six rows were copied")
  expect rows(applied(after, :move(new_opposition, lee)))[7..] == [
    "Lee UNDATED",
    "  Brief UNDATED",
    "    Errata UNDATED",
    "  Opposition UNDATED",
    "    Reply UNDATED",
    "  Transcript Fri 2027-01-22 by order",
  ]
}

test "a copy takes no id that's in use, however the ids are spread" {
  var plan = matters().plan
  for number in [-1, 13, 15, 16, Int.max_value()] {
    plan.entries[EntryId(number)] = counted("Task", brief, lead_rule)
  }

  expect_plain_copy(Docket.new(plan), hearing, on("2027-03-04"))
}

// Enters an entry and its deadlines again one at a time, as the clerk would.
fn retype(edit docket: Docket, source: Docket, original: EntryId, entry: Entry) {
  docket = applied(docket, :add_entry(entry))
  id = docket.plan.entries.keys().last() else panic("it was just added")
  for below in source.outline.filter(other => source.entry(other).parent() == original) {
    old_entry = source.entry(below)
    basis: Basis = match old_entry.rule() {
      some(rule) => :counted(rule)
      none => :ordered(source.date(below) else panic("it's ordered"), none)
    }

    retype(edit docket, source, below, Entry { ..old_entry, timing: :deadline(id, basis) })
  }
}

fn expect_plain_copy(before: Docket, original: EntryId, date: Day?) {
  var retyped = before
  retype(edit retyped, before, original, event("Lee", date))
  after = copied(before, original, date)
  expect after.plan == retyped.plan and rows(after) == rows(retyped)
  expect after.plan.entries.keys() == retyped.plan.entries.keys()
  expect after.outline[..before.outline.size] == before.outline
}

test "after any changes, a copy of any event is what typing it again gives" (
  steps: List<Step>,
  at: Offset?,
) {
  var docket = each(lawsuit(), matters())
  for step in steps.first_items(20) {
    docket = applied(docket, step.change(docket) else continue) catch _ { continue }
  }

  for id in docket.outline.filter(id => docket.entry(id).parent() is none) {
    expect_plain_copy(docket, id, at.map(offset => nearby(offset)))
  }
}

// The tests below copy by the keys.

test "c opens a blank form that names the original" {
  var clerk = Clerk.in_january(matters())
  screen = clerk.press_on(hearing, "c")
  expect screen.contains(`Copy of "Hearing"`) and screen.contains("Date YYYY-MM-DD")
  _ = clerk.press("L")
  expect clerk.app.form is some(:copy_event(form)) and form.title == "L" and form.date == ""
}

test "a copy is saved and selected, with no notice, and is on the Due page after a restart" {
  var clerk = Clerk.in_january(matters())
  expect message(clerk.press("cLee served\t2027-02-03\r")) == `Copied "Served" as "Lee served".`
  expect clerk.selection() == "Lee served Wed 2027-02-03" and clerk.app.notices().is_empty()
  expect rows(saved_docket())
    == rows(matters())
      + ["Lee served Wed 2027-02-03", "  Opposition Mon 2027-02-15", "    Reply Thu 2027-02-25"]

  clerk.app = App.start(Folder.open("firm"), on("2027-01-07"))
  some(later) = clerk.press("5").cut_text("LATER").1 else panic("there's no such section")
  expect later.contains("Opposition (Lee served)") and later.contains("Reply (Lee served)")
}

test "an undated copy is dated later, and edited, apart from its original" {
  var clerk = Clerk.in_january(matters())
  expect clerk.press("cLee served\r").count("UNDATED") == 3
  _ = clerk.press("d2027-02-03\r")
  expect clerk.notice() == [
    "NEWLY DATED",
    "  Wed 2027-02-03  Lee served",
    "{margin}was UNDATED",
    "  Mon 2027-02-15  Opposition (Lee served)",
    "{margin}was UNDATED",
    "  Thu 2027-02-25  Reply (Lee served)",
    "{margin}was UNDATED",
  ]

  _ = clerk.press("\r{down}{down}\r brief\r")
  expect rows(saved_docket())[9] == "    Reply brief Thu 2027-02-25"
  expect rows(saved_docket())[..7] == rows(matters())
}

test "a branch that was moved is copied where it is now, and one undo takes the whole copy back" {
  var clerk = Clerk.in_january(matters())
  _ = clerk.press_on(opposition, "m{down.repeat(5)}\r\r")
  before = saved_docket()
  _ = clerk.press_on(hearing, "cLee hearing\t2027-03-04\r")
  expect rows(saved_docket())
    == rows(before) + [
      "Lee hearing Thu 2027-03-04",
      "  Brief Thu 2027-02-25",
      "    Errata Mon 2027-03-08",
      "      Opposition Thu 2027-03-18",
      "        Reply Mon 2027-03-29",
      "  Transcript Fri 2027-01-22 by order",
    ]

  expect clerk.press("u").contains(`Undid this change: Copied "Hearing" as "Lee hearing".`)
  expect saved_docket().plan == before.plan
  expect clerk.notice().filter(line => not line.starts_with("{margin}was ")) == [
    "REMOVED",
    "{margin}Transcript (Lee hearing)",
    "{margin}Brief (Lee hearing)",
    "{margin}Lee hearing",
    "{margin}Errata (Lee hearing)",
    "{margin}Opposition (Lee hearing)",
    "{margin}Reply (Lee hearing)",
  ]
}

test "undoing a copy selects the last row, and copying again selects the new event" {
  var clerk = Clerk.in_january(matters())
  _ = clerk.press("cLee\t2027-02-03\ru\r")
  expect clerk.app.selected_entry() == transcript
  _ = clerk.press_on(served, "cLee\t2027-02-03\r")
  expect clerk.selection() == "Lee Wed 2027-02-03" and saved_docket().outline.size == 10
}

test "a deadline can't be copied" {
  var clerk = Clerk.in_january(matters())
  expect message(clerk.press_on(brief, "c")).starts_with("Only an event can be copied")
  expect clerk.app.form is none
}

test "a copy that's refused adds nothing, and its form stays open until Esc" {
  (keys, reason) = each(
    ("c \t2027-02-03", "It needs a name."),
    ("cLee\t2027-02-30", "That isn't a date."),
    ("cLee\t9999-12-15", `"Reply" would fall outside the years`),
  )
  var clerk = Clerk.in_january(matters())
  _ = clerk.press(keys)
  typed = clerk.app.form
  expect clerk.press("\r").contains(reason) and clerk.app.form == typed
  _ = clerk.press(escape)
  expect clerk.app.form is none and clerk.app.undo_steps.is_empty()
  expect saved_docket().plan == matters().plan and clerk.app.docket().plan == matters().plan
}

test "a copy that can't be saved adds nothing, and can be tried again" {
  var clerk = Clerk.in_january(matters())
  Fs.free_bytes = 0
  expect clerk.press("cLee\r").contains("Not saved") and clerk.app.docket().plan == matters().plan
  Fs.free_bytes = 1 << 30
  _ = clerk.press("\r")
  expect saved_docket().outline.size == 10
}

test "an event with no deadlines is copied alone, and with no warning though it's past" {
  var clerk = Clerk.in_january(matters())
  screen = clerk.press("eTrial\rcLee trial\t2027-01-04\r")
  expect message(screen) == `Copied "Trial" as "Lee trial".`
  expect rows(saved_docket()) == rows(matters()) + ["Trial UNDATED", "Lee trial Mon 2027-01-04"]
}
