// The tree of events and deadlines.
import extra/term_ui as ui
import /src/app { App }
import /src/docket { Docket }
import /src/explanation
import /src/forms
import /src/plan { EntryId }
import ./details
import ./styles
import ./widgets

const first_steps = """
  This docket has no events yet.

  Press 2 to enter the firm's counting rules, and 3 for its holidays.
  Then press e here to add an event, and a to hang a deadline under it.
  """

pub fn show(edit app: App) {
  ui.panel("", height: :fill, () => {
    if app.docket().outline.is_empty() { return ui.text(first_steps) }
    ui.with_size((_, height) => {
      (row, is_cut) = widgets.tree(app.docket(), app.entry_row)
      app.entry_row = row
      if app.selected_entry() is some(id) {
        separator(app.docket(), id)
        describe(app.docket(), id, is_cut, height)
      }
    })
  })

  if ui.is_pressed(:char('e'), help: "event") { app.open_form(forms.new_event()) }
  if app.selected_entry() is some(id) { entry_keys(edit app, id) }
}

// With these, the help fills its line at 80 columns. Any more would take a row from the outline, so
// `c` and `m` are each listed only on the rows that they work on.
fn entry_keys(edit app: App, id: EntryId) {
  if ui.is_pressed(:char('a'), help: "add") { app.open_form(forms.new_deadline(id)) }
  if ui.is_pressed(:enter, help: "edit") { app.open_form(forms.edit_entry(app.docket().plan, id)) }
  if ui.is_pressed(:char('d'), help: "date") {
    app.open_form(forms.edit_entry(app.docket().plan, id), starts_at_date: true)
  }

  if ui.is_pressed(:char('f'), help: "done") { app.start_marking(id) }
  is_event = app.docket().entry(id).parent() is none
  if ui.is_pressed(:char('c'), help: if is_event { "copy" } else { "" }) { app.start_copy(id) }
  if ui.is_pressed(:char('m'), help: if is_event { "" } else { "move" }) { app.start_move(id) }
  if ui.is_pressed(:char('w'), help: "why") { app.explain(id) }
  if ui.is_pressed(:char('x'), help: "del") { app.start_removal(id) }
}

// Long names can fill every line of the details, so this is said in the line above them.
fn separator(docket: Docket, id: EntryId) {
  if docket.plan.done_origin(id) is none { return ui.separator() }
  ui.row(() => {
    ui.label("── ", style: styles.muted)
    ui.label("Its dependents count from the day done. ")
    ui.column(width: :fill, () => ui.separator())
  })
}

// This doesn't scroll, as the Due page's does, so the layout can size it. A name takes at most half
// of the panel, which leaves room for the cautions and the rule.
fn describe(docket: Docket, id: EntryId, is_cut: Bool, panel_height: Size) {
  details.area(panel_height, () => {
    if is_cut { widgets.whole_name(docket, id, panel_height) }
    if details.caution_line(docket, id) is some(line) { details.write(line) }
    ui.text(explanation.summary(docket, id))
  })
}
