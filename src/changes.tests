import ./random_changes { Step }
import ./samples {
  answer, applied, brief, counted, done_on, event, exhibits, hearing, lawsuit, lead_rule,
  objections, on, reply, service, trial,
}

test "moving a branch recounts all of it" {
  moved = applied(lawsuit(), :move(answer, hearing))
  expect moved.branch(hearing).has(reply) and moved.branch(service) == [service]
  expect moved.date(answer) == on("2027-06-14") and moved.date(reply) == on("2027-06-24")
}

test "a branch that's moved under an undated event is undated, unless it's fixed by order" {
  moved = applied(applied(lawsuit(), :move(answer, trial)), :move(exhibits, reply))
  expect moved.date(answer) is none and moved.date(reply) is none
  expect moved.date(exhibits) == on("2027-05-20") and moved.date(objections) == on("2027-06-01")
}

test "a branch can't be moved into itself" {
  expect applied(lawsuit(), :move(answer, each(answer, reply))) fails :adrift(_)
}

test "postponing a hearing moves what's counted from it, and not what's ordered" {
  postponed = applied(lawsuit(), :edit_entry(hearing, event("Hearing", on("2027-06-17"))))
  expect postponed.date(brief) == on("2027-06-10")
  expect postponed.date(exhibits) == on("2027-05-20")
  expect postponed.date(objections) == on("2027-06-01")
}

test "a new holiday moves a counted deadline, and not an ordered one" {
  expect applied(lawsuit(), :put_holiday(on("2027-05-13"), "Storm")).date(answer)
    == on("2027-05-14")
  expect applied(lawsuit(), :put_holiday(on("2027-05-20"), "Storm")).date(exhibits)
    == on("2027-05-20")
}

test "removing a holiday leaves the earlier and the later ones" {
  new_year = applied(lawsuit(), :put_holiday(on("2027-01-01"), "New Year's Day"))
  three = applied(new_year, :put_holiday(on("2027-12-24"), "Christmas Eve"))
  expect applied(three, :remove_holiday(on("2027-05-31"))).plan.calendar.holidays.values()
    == ["New Year's Day", "Christmas Eve"]
}

test "a rule that's in use can't be removed" {
  expect applied(lawsuit(), :remove_rule(lead_rule)) fails :missing_rule("Brief")
}

test "a rule that's only kept behind an order can't be removed, and can once that's gone" {
  without_brief = applied(lawsuit(), :remove_entry(brief))
  expect applied(without_brief, :remove_rule(lead_rule)) fails :missing_rule("Exhibits")
  expect applied(applied(without_brief, :remove_entry(exhibits)), :remove_rule(lead_rule)) succeeds
}

test "any six days of the week can be closed, and the seventh can't" {
  last = each(Weekday.all)
  var docket = applied(applied(lawsuit(), :toggle_weekday(:saturday)), :toggle_weekday(:sunday))
  for weekday in Weekday.all {
    if weekday != last { docket = applied(docket, :toggle_weekday(weekday)) }
  }

  expect days.weekday(docket.date(reply) else panic("it has a date")) == last
  expect applied(docket, :toggle_weekday(last)) fails :never_open
}

test "a mark outlasts an edit and a move, and reopening leaves no trace of it" {
  done = applied(lawsuit(), :put_mark(answer, done_on("2027-05-01")))
  edited = applied(done, :edit_entry(answer, counted("Response", service, lead_rule)))
  expect applied(edited, :move(answer, trial)).plan.marks == done.plan.marks
  expect done.plan.marks.keys() == [answer] and done.places == lawsuit().places
  expect applied(done, :remove_mark(answer)).plan == lawsuit().plan
}

test "a new deadline isn't done because a removed one with its id was" {
  done = applied(lawsuit(), :put_mark(objections, done_on("2027-05-01")))
  removed = applied(done, :remove_entry(exhibits))
  added = applied(removed, :add_entry(counted("New", hearing, lead_rule)))
  expect added.entry(objections).title == "New" and not added.is_done(objections)
}

test "an addition and a copy both pass over the retired ids" {
  change: Change = each(
    :add_entry(event("Mediation", none)),
    :copy_event(EventCopy { original: trial, title: "Mediation", date: none }),
  )
  after = apply(lawsuit(), change, Set.of([EntryId(9), EntryId(10)]))
  expect after.outline == lawsuit().outline + [EntryId(11)]
}

test "only a deadline can be marked" {
  expect applied(
    lawsuit(),
    :put_mark(each(hearing, EntryId(99)), done_on("2027-05-01")),
  ) fails :stray_mark
}

// The entry and those above it, found by their parents and not by the outline.
fn ancestry(plan: Plan, id: EntryId) -> List<EntryId> {
  parent = plan.entries[id].parent() else return [id]
  [id] + ancestry(plan, parent)
}

test "the outline is the tree, and only a loop stops a move" (steps: List<Step>) {
  set_time_limit(120s)
  var docket = lawsuit()
  for step in steps {
    change = step.change(docket) else continue
    is_loop = change is :move(id, onto) and ancestry(docket.plan, onto).has(id)
    after = applied(docket, change) catch _ {
      expect is_loop or change is :remove_rule(_) | :toggle_weekday(_)
      continue
    }

    expect not is_loop
    for id in docket.outline {
      is_removed = change is :remove_entry(top) and ancestry(docket.plan, id).has(top)
      expect after.has(id) == not is_removed
    }

    expect after.outline.size == after.plan.entries.size
    var branches = Map<EntryId, Set<EntryId>>()
    for id, _ in after.plan.entries {
      for top in ancestry(after.plan, id) { branches.get_or_insert(top, Set()).add(id) }
    }

    for top, below in branches { expect Set.of(after.branch(top)) == below }

    docket = after
  }
}

fn is_unfair(change: Change, plan: Plan) -> Bool {
  match change {
    :move(id, onto) => ancestry(plan, onto).has(id)
    :remove_rule(id) => plan.entries.any((_, entry) => {
      entry.timing is :deadline(_, :counted(rule) | :ordered(_, some(rule))) and rule == id
    })
    :toggle_weekday(weekday) =>
      Weekday.all.filter(other => not plan.calendar.closed_weekdays.has(other)) == [weekday]
    else => false
  }
}

// Lists what's under `parent`, with siblings in the order of `entered`.
fn listed_under(parent: EntryId?, entered: [EntryId], plan: Plan) -> List<EntryId> {
  siblings = entered.filter(id => plan.entries[id].parent() == parent)
  siblings.flat_map(id => [id] + listed_under(id, entered, plan))
}

test "only an unfair change is refused, and siblings stay in the order that they were entered" (
  steps: List<Step>,
) {
  var docket = lawsuit(), entered = lawsuit().plan.entries.keys()
  for step in steps.first_items(40) {
    change = step.change(docket) else continue
    if is_unfair(change, docket.plan) {
      expect applied(docket, change) fails _
      continue
    }

    docket = applied(docket, change)
    if change is :add_entry(_) | :copy_event(_) {
      entered.append(docket.outline.filter(id => not entered.has(id)))
    }

    entered.retain(id => docket.has(id))
    expect docket.outline == listed_under(none, entered, docket.plan)
  }
}
