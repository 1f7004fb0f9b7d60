import ./random_changes { Step }
import ./samples {
  answer, applied, brief, done_on, event, exhibits, hearing, lawsuit, objections, on, reply,
  service, trial,
}

fn effects(before: Docket, after: Docket) -> List<(EntryId, Effect)> {
  between(before, after).map(shift => (shift.id, shift.effect))
}

test "earlier dates come before later ones, with the soonest first" {
  delayed = applied(lawsuit(), :edit_entry(hearing, event("Hearing", on("2027-06-04"))))
  after = applied(delayed, :edit_entry(service, event("Service", on("2027-04-26"))))
  expect effects(lawsuit(), after) == [
    (service, :earlier),
    (answer, :earlier),
    (reply, :earlier),
    (brief, :later),
    (hearing, :later),
    (exhibits, :held),
  ]
}

test "gaining or losing a date is listed" {
  moved = applied(lawsuit(), :move(answer, trial))
  expect effects(lawsuit(), moved) == [(answer, :undated), (reply, :undated)]
  expect effects(moved, lawsuit()) == [(answer, :dated), (reply, :dated)]
}

test "a branch that's removed or put back is listed" {
  removed = applied(lawsuit(), :remove_entry(exhibits))
  expect effects(lawsuit(), removed) == [(exhibits, :removed), (objections, :removed)]
  expect effects(removed, lawsuit()) == [(exhibits, :added), (objections, :added)]
}

test "an ordered deadline that's moved is listed as held, and nothing below it moves" {
  expect effects(lawsuit(), applied(lawsuit(), :move(exhibits, service))) == [(exhibits, :held)]
}

test "an ordered deadline is listed as held when its trigger loses or gains a date" {
  adjourned = applied(lawsuit(), :edit_entry(hearing, event("Hearing", none)))
  expect effects(lawsuit(), adjourned)
    == [(brief, :undated), (hearing, :undated), (exhibits, :held)]
  expect effects(adjourned, lawsuit()) == [(brief, :dated), (hearing, :dated), (exhibits, :held)]
}

test "dates whose day closes follow the newly earlier ones, with the soonest first" {
  before = applied(lawsuit(), :edit_entry(trial, event("Trial", on("2027-06-04"))))
  rehung = applied(before, :move(brief, trial))
  expect effects(rehung, applied(rehung, :toggle_weekday(:thursday)))
    == [(brief, :earlier), (exhibits, :closed), (hearing, :closed), (answer, :later)]
}

test "done deadlines come last, soonest first whatever befell them, and then the undated" {
  var before = lawsuit()
  for id in [answer, brief, exhibits] {
    before = applied(before, :put_mark(id, done_on("2027-05-01")))
  }

  hastened = applied(before, :edit_entry(hearing, event("Hearing", on("2027-06-02"))))
  after = applied(hastened, :edit_entry(service, event("Service", none)))
  expect between(before, after).map(shift => (shift.id, shift.heading())) == [
    (hearing, "NEWLY EARLIER"),
    (service, "NOW UNDATED"),
    (reply, "NOW UNDATED"),
    (exhibits, "ALREADY DONE"),
    (brief, "ALREADY DONE"),
    (answer, "ALREADY DONE"),
  ]
}

test "no entry is listed twice, or when nothing has changed" (steps: List<Step>) {
  var docket = lawsuit()
  for step in steps {
    after = applied(docket, step.change(docket) else continue) catch _ { continue }
    shifts = between(docket, after)
    expect Set.of(shifts.map(shift => shift.id)).size == shifts.size
    expect between(after, after).is_empty()
    docket = after
  }
}
