import ./changes { apply }
import ./matters { brief, errata, hearing, matters, opposition, reply, rows, served, transcript }
import ./random_changes { Step }
import ./samples { Offset, counted, done_on, event, lawsuit, nearby, on }

fn copied(docket: Docket, original: EntryId, date: Day?) -> Docket {
  apply(docket, :copy_event(EventCopy { original, title: "Lee", date }))
}

test "a copy comes last, and is counted from its own event" {
  expect rows(copied(matters(), served, on("2027-02-03")))
    == rows(matters())
      + ["Lee Wed 2027-02-03", "  Opposition Mon 2027-02-15", "    Reply Thu 2027-02-25"]
}

test "the copy of an order is counted by its rule, and keeps its date only if it has none" {
  expect rows(copied(matters(), hearing, on("2027-03-04")))
    == rows(matters()) + [
      "Lee Thu 2027-03-04",
      "  Brief Thu 2027-02-25",
      "    Errata Mon 2027-03-08",
      "  Transcript Fri 2027-01-22 by order",
    ]
}

test "an undated copy has dates only at and below an order that it kept" {
  moved = apply(matters(), :move(reply, transcript))
  expect rows(copied(moved, hearing, none))[7..] == [
    "Lee UNDATED",
    "  Brief UNDATED",
    "    Errata UNDATED",
    "  Transcript Fri 2027-01-22 by order",
    "    Reply Mon 2027-02-01",
  ]
}

test "the copy of a done deadline is open, and its dependents count from its due date" {
  done = apply(matters(), :put_mark(opposition, done_on("2027-01-04", each(:due_date, :day_done))))
  after = copied(done, served, on("2027-02-03"))
  expect after.plan.marks == done.plan.marks
  expect rows(after) == rows(done) + rows(copied(matters(), served, on("2027-02-03")))[7..]
}

test "copies count as entered in the outline's order, and not in the originals'" {
  after = copied(apply(matters(), :move(opposition, errata)), hearing, none)
  [lee, _, _, new_opposition, _, _] = after.outline[7..] else panic("six rows were copied")
  expect rows(apply(after, :move(new_opposition, lee)))[7..] == [
    "Lee UNDATED",
    "  Brief UNDATED",
    "    Errata UNDATED",
    "  Opposition UNDATED",
    "    Reply UNDATED",
    "  Transcript Fri 2027-01-22 by order",
  ]
}

test "a copy takes no id that's in use, however the ids are spread" {
  var docket = matters()
  for number in [-1, 13, 15, 16, Int.max_value()] {
    docket = apply(docket, :put_entry(EntryId(number), counted("Task", brief, samples.lead_rule)))
  }

  expect_plain_copy(docket, hearing, on("2027-03-04"))
}

// Enters an entry and its deadlines again one at a time, as the clerk would.
fn retype(edit docket: Docket, source: Docket, original: EntryId, entry: Entry) {
  id = docket.plan.unused_entry_id()
  docket = apply(docket, :put_entry(id, entry))
  for below in source.outline.filter(other => source.entry(other).parent() == original) {
    old_entry = source.entry(below)
    basis: Basis = match old_entry.rule() {
      some(rule) => :counted(rule)
      none => :ordered(source.date(below) else panic("it's ordered"), none)
    }

    retype(edit docket, source, below, Entry { ..old_entry, timing: :deadline(id, basis) })
  }
}

fn expect_plain_copy(before: Docket, original: EntryId, date: Day?) {
  var retyped = before
  retype(edit retyped, before, original, event("Lee", date))
  after = copied(before, original, date)
  expect after.plan == retyped.plan and rows(after) == rows(retyped)
  expect after.plan.entries.keys() == retyped.plan.entries.keys()
  expect after.outline[..before.outline.size] == before.outline
}

test "after any changes, a copy of any event is what typing it again gives" (
  steps: List<Step>,
  at: Offset?,
) {
  var docket = each(lawsuit(), matters())
  for step in steps.first_items(20) {
    docket = apply(docket, step.change(docket) else continue) catch _ { continue }
  }

  for id in docket.outline.filter(id => docket.entry(id).parent() is none) {
    expect_plain_copy(docket, id, at.map(offset => nearby(offset)))
  }
}
