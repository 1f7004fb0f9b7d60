// The state of the interface, and what the clerk can do to it.
import io
import ./changes { Change }
import ./days { Day }
import ./docket { Docket, is_due, keeps_every_date }
import ./due
import ./explanation { Line }
import ./folder { Folder, InDoubt }
import ./forms { CopyForm, Form, Refusal }
import ./notice { Notice }
import ./plan { EntryId }
import ./records { Records }
import ./warnings { Warning }

pub table Page | title: Str | key: Char {
  outline      | "Outline"  | '1'
  rules        | "Rules"    | '2'
  calendar     | "Calendar" | '3'
  notices      | "Notices"  | '4'
  due          | "Due"      | '5'
}

// A sheet covers the page until it's closed.
pub type Sheet =
  | notice(index: Size)
  | moving(Move)
  | removing(EntryId, Preview)
  | why(EntryId, Frozen<List<Line>>)

// A deadline that's been picked up, and the row of the outline that it would hang under. The
// preview's warnings hold only on the day that it's `as_of`.
pub data Move { id: EntryId, target_row: Size, preview: Preview, as_of: Day }

// What a change would do, if it were made.
pub type Preview = impossible(reason: Text) | no_effect | affects(lines: Frozen<List<Text>>)

// Each step keeps a whole docket in memory.
const max_undo_steps = 100

pub data UndoStep { cause: Text, before: Frozen<Docket> }

pub type Status =
  | quiet
  | done(Text)
  | warned(Text, as_of: Day?)
  | printed(path: Text)
  | refused(Text)

pub data App {
  folder: Folder,
  today: Day,
  page: Page = :outline,
  // The selected row of each list.
  entry_row: Size = 0,
  rule_row: Size = 0,
  holiday_row: Size = 0,
  weekday_row: Size = 0,
  notice_row: Size = 0,
  due_row: Size = 0,
  // The Due list as it was last drawn, which is what `due_row` is a row of.
  due_list: Frozen<List<due.Row>> = Frozen.of([]),
  sheet: Sheet? = none,
  form: Form? = none,
  starts_at_date: Bool = false,
  status: Status = :quiet,
  undo_steps: List<UndoStep> = [],
  // Each entry that has left the docket in this run, by a removal or an undo. Its id may still be
  // remembered, as in `due_list`, so no new entry gets it.
  retired_ids: Frozen<Set<EntryId>> = Frozen.of(Set()),
}

pub fn App.start(take folder: Folder, today: Day) -> App {
  status = starting_status(folder.records.docket, today)
  App { folder, today, status }
}

fn starting_status(docket: Docket, today: Day) -> Status {
  warned(warnings.at_start(docket, today) else return :quiet, "Press {Page.due.key}.")
}

// The warning comes first, since the end of a long message is cut off.
fn warned(warning: Warning, message: Str) -> Status {
  :warned("! {warning.text} {message}", warning.as_of)
}

pub fn App.docket(self) -> read Docket { @folder.records.docket }

pub fn App.notices(self) -> [Frozen<Notice>] { @folder.records.notices }

pub fn App.selected_entry(self) -> EntryId? { @docket().outline.get(@entry_row) }

pub fn App.refresh_status(edit self) {
  // No warning is left over from another day.
  claim if @status is :warned(_, some(day)) { day == @today }

  if @status is :warned(_, some(day)) and day != @today {
    @status = starting_status(@docket(), @today)
  }
}

pub fn App.refresh_due_list(edit self) {
  // Whatever was drawn before, nothing of it is left over.
  claim @due_list == Frozen.of(due.list(@docket(), @today))

  rows = Frozen.of(due.list(@docket(), @today))
  if @due_list == rows { return }
  @due_row = due.follow(@due_row, @due_list, rows)
  @due_list = rows
}

fn App.select_entry(edit self, id: EntryId) { @entry_row = @docket().row_of(id) }

pub fn App.show_in_outline(edit self, id: EntryId) {
  @page = :outline
  @select_entry(id)
}

pub fn App.open_form(edit self, take form: Form, starts_at_date: Bool = false) {
  (@form, @starts_at_date) = (form, starts_at_date)
}

// A form that's refused stays open, so that nothing has to be typed again.
pub fn App.submit_form(edit self) {
  form = @form else return
  @make(form.change(@today)) catch refusal {
    @status = :refused(refusal.reason)
    return
  }

  @form = none
}

pub fn App.explain(edit self, id: EntryId) {
  @sheet = :why(id, Frozen.of(explanation.explain(@docket(), id)))
}

pub fn App.start_copy(edit self, id: EntryId) {
  if @docket().entry(id).parent() is not none {
    @status = :refused("Only an event can be copied, and this is a deadline.")
    return
  }

  @open_form(:copy_event(CopyForm { original: id }))
}

pub fn App.start_marking(edit self, id: EntryId) {
  if @docket().entry(id).parent() is none {
    @status = :refused("Only a deadline can be marked done, and this is an event.")
    return
  }

  @open_form(forms.edit_mark(@docket().plan, id, @today))
}

pub fn App.start_move(edit self, id: EntryId) {
  match @docket().entry(id).parent() {
    some(parent) => @aim_move(id, @docket().row_of(parent))
    none => @status = :refused("Only a deadline can be moved. An event is the top of its chain.")
  }
}

pub fn App.aim_move(edit self, id: EntryId, target_row: Size) {
  preview = @preview(:move(id, @docket().outline[target_row]))
  @sheet = :moving(Move { id, target_row, preview, as_of: @today })
}

pub fn App.start_removal(edit self, id: EntryId) {
  @sheet = :removing(id, @preview(:remove_entry(id)))
}

fn App.preview(self, change: Change) -> Preview {
  after = changes.apply(@docket(), change, @retired_ids) catch problem {
    return :impossible(problem.message())
  }

  draft = notice.draft("", @docket(), after, @today) else return :no_effect
  :affects(Frozen.of(draft.lines))
}

// Makes a change, or says on the status line why it can't.
pub fn App.attempt(edit self, change: Change) {
  @make(change) catch refusal { @status = :refused(refusal.reason) }
}

fn App.make(edit self, change: Change) {
  // A change is made whole, and can then be undone, or else it's refused whole.
  claim if fails { identical(self, old self) }
  claim if succeeds {
    changes.apply((old self).docket(), change, old @retired_ids) returns changed
      and identical(@docket(), changed)
  }

  claim if succeeds {
    @undo_steps.last() is some(step) and identical(step.before, (old self).docket())
  }

  // A new entry is never taken for one that was removed.
  claim if succeeds {
    every id, _ in @docket().plan.entries {
      (old self).docket().has(id) or not (old @retired_ids).has(id)
    }
  }

  // A deadline that's today or past is never added or copied without a warning.
  claim if succeeds {
    every id, _ in @docket().plan.entries {
      if not (old self).docket().has(id) and is_due(id, @docket(), @today) {
        @status is :warned(_, as_of) and as_of == @today
      }
    }
  }

  // Nor does a copy keep another matter's order without one.
  claim if succeeds and change is :copy_event(_) {
    every id, entry in @docket().plan.entries {
      if not (old self).docket().has(id) and entry.timing is :deadline(_, :ordered(_, _)) {
        @status is :warned(_, _)
      }
    }
  }

  claim if succeeds and change is :copy_event(_) { @notices() == (old self).notices() }

  after = changes.apply(@docket(), change, @retired_ids) catch problem {
    fail Refusal { reason: problem.message() }
  }

  before = Frozen.of(copy @docket())
  cause = notice.cause(before, change)
  issued = notice_of(change, cause, before, after, @today)
  warning = warnings.of_change(change, before, after, @today)
  @commit(after, cause, issued, warning)
  @select_subject(change, before)
  @undo_steps.push(UndoStep { cause, before })
  if @undo_steps.size > max_undo_steps { @undo_steps.remove(0) }
}

fn notice_of(change: Change, cause: Str, before: Docket, after: Docket, today: Day) -> Notice? {
  // A new entry has no earlier date that anyone could be relying on.
  if change is :add_entry(_) | :copy_event(_) { return none }
  notice.draft(cause, before, after, today)
}

// Selects the entry or the rule that a change was about, once it's been made.
fn App.select_subject(edit self, change: Change, before: Docket) {
  match change {
    // A copy's first row is its event.
    :add_entry(_) | :copy_event(_) => @select_entry(@docket().entries_not_in(before)[0])
    :edit_entry(id, _) | :move(id, _) => @select_entry(id)
    :put_rule(id, _) =>
      @rule_row = @docket().plan.rules.keys().find(id) else panic("it was just put")
    else => {}
  }
}

// Undoing is a change like any other. It has a notice of its own, and the first one stands, since
// it may have been sent out.
pub fn App.undo(edit self) {
  // It goes back to exactly the docket before the last change, or else it changes nothing.
  claim if @status is :done(_) {
    (old @undo_steps).last() is some(step)
      and identical(@docket(), step.before)
      and identical(@undo_steps + [step], old @undo_steps)
  } else {
    identical(self, App { ..old self, status: @status })
  }

  step = @undo_steps.last() else {
    @status = :refused("There's nothing to undo.")
    return
  }

  cause = "Undid this change: {step.cause}"
  issued = notice.draft(cause, @docket(), step.before, @today)
  @commit(step.before, cause, issued, warning: none) catch refusal {
    @status = :refused(refusal.reason)
    return
  }

  _ = @undo_steps.pop()
}

// Saves a change, and then tells the clerk of it. The screen is drawn from the folder's records, so
// a change only appears once it's saved.
fn App.commit(edit self, take docket: Docket, cause: Str, issued: Notice?, warning: Warning?) {
  // No date changes, and no day closes, without the notice that lists it.
  proved require issued == notice.draft(cause, @docket(), docket, @today)
    or issued is none
      and keeps_every_date(@docket(), docket)
      and docket.plan.calendar == @docket().plan.calendar

  claim if fails { identical(self, old self) }
  claim if succeeds { identical(@docket(), old docket) }

  // The notice is saved with its change, and the earlier ones keep their words and their numbers.
  claim if succeeds {
    @notices()
      == if issued is some(new) {
        (old self).notices() + [Frozen.of(new)]
      } else {
        (old self).notices()
      }
  }

  // A warning is shown, and keeps the day that it holds for.
  claim if succeeds and warning is some(given) {
    @status is :warned(_, as_of) and as_of == given.as_of
  }

  // An entry that leaves is retired for the rest of the run.
  claim if succeeds {
    every id: EntryId {
      if (old self).docket().has(id) and not @docket().has(id) or (old @retired_ids).has(id) {
        @retired_ids.has(id)
      }
    }
  }

  leaving = @docket().entries_not_in(docket)
  var notices = @folder.records.notices
  if issued is some(new) { notices.push(Frozen.of(new)) }
  @folder.save(Records { docket, notices }) catch e {
    reason: Text = match e {
      io.Error(error) => why_not_saved(error)
      InDoubt(doubt) => "This may or may not be saved. Restart to see. {doubt.error.unquoted()}"
    }

    fail Refusal { reason }
  }

  @retired_ids.edit_value(ids => ids.extend(leaving))
  @sheet = if issued is none { none } else { :notice(@notices().size - 1) }
  message = if issued is none { cause } else { "Saved." }
  @status = if warning is some(found) { warned(found, message) } else { :done(message) }
}

fn why_not_saved(error: io.Error) -> Text {
  if error.reason is :changed {
    return "Not saved: docket.json has changed on the disk. Restart to read it."
  }

  "Not saved: {error.unquoted()}"
}

pub fn App.print_notice(edit self, index: Size) {
  @status = :printed(@folder.print_notice(index)) catch e {
    :refused("Not printed: {e.unquoted()}")
  }
}

pub fn App.print_due_list(edit self) {
  @status = :printed(@folder.print_due_list(@today)) catch e {
    :refused("Not printed: {e.unquoted()}")
  }
}
