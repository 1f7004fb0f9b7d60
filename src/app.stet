// The state of the interface, and what the clerk can do to it.
import io
import ./changes { Change }
import ./days { Day }
import ./docket { Docket }
import ./folder { Folder }
import ./forms { Form, Refusal }
import ./notice
import ./plan { EntryId }
import ./records { Records }

pub table Page | title: Str | key: Char {
  outline      | "Outline"  | '1'
  rules        | "Rules"    | '2'
  calendar     | "Calendar" | '3'
}

pub type Status = quiet | done(Text) | refused(Text)

pub data App {
  folder: Folder,
  today: Day,
  page: Page = :outline,
  // The selected row of each list.
  entry_row: Size = 0,
  rule_row: Size = 0,
  holiday_row: Size = 0,
  weekday_row: Size = 0,
  form: Form? = none,
  starts_at_date: Bool = false,
  status: Status = :quiet,
}

pub fn App.docket(self) -> read Docket { @folder.records.docket }

pub fn App.selected_entry(self) -> EntryId? { @docket().outline.get(@entry_row) }

pub fn App.open_form(edit self, take form: Form, starts_at_date: Bool = false) {
  (@form, @starts_at_date) = (form, starts_at_date)
}

// A form that's refused stays open, so that nothing has to be typed again.
pub fn App.submit_form(edit self) {
  form = @form else return
  @make(form.change(@docket().plan)) catch refusal {
    @status = :refused(refusal.reason)
    return
  }

  @form = none
}

// Makes a change, or says on the status line why it can't.
pub fn App.attempt(edit self, change: Change) {
  @make(change) catch refusal { @status = :refused(refusal.reason) }
}

fn App.make(edit self, change: Change) {
  after = changes.apply(@docket(), change) catch problem {
    fail Refusal { reason: problem.message() }
  }

  cause = notice.cause(@docket(), change)
  @save(Records { docket: after, notices: @folder.records.notices })
  @status = :done(cause)
  if change is :put_entry(id, _) { @select(id) }
  if change is :put_rule(id, _) {
    @rule_row = after.plan.rules.keys().find(id) else panic("it was just put")
  }
}

fn App.select(edit self, id: EntryId) {
  @entry_row = @docket().outline.find(id) else panic("every entry is in the outline")
}

// The screen is drawn from the folder's records, so a change only appears once it's saved.
fn App.save(edit self, take updated: Records) {
  @folder.save(updated) catch e { fail Refusal { reason: why_not_saved(e) } }
}

fn why_not_saved(error: io.Error) -> Text {
  if error.reason is :changed {
    return "Not saved: docket.json has changed on the disk. Restart to read it."
  }

  "Not saved: {error.unquoted()}"
}
