// The tree of events and deadlines.
import extra/term_ui as ui
import extra/tui { Style }
import /src/app { App }
import /src/cautions
import /src/days
import /src/docket { Docket }
import /src/explanation
import /src/forms
import /src/plan { EntryId }
import ./styles

// Deeper entries show their level as a number, to leave room for their titles.
const max_indent = 8

// What's said beneath the outline leaves room for its heading, the selected row and a separator.
const min_tree_height = 3

// Most rows' details fit in this, so the outline seldom changes its height.
const min_details_height = 3

const columns = [
  ui.TableColumn { title: "Event or deadline" },
  ui.TableColumn { title: "Date", width: :fixed(16) },
  ui.TableColumn { title: "Counted", width: :fixed(24) },
]

const first_steps = """
  This docket has no events yet.

  Press 2 to enter the firm's counting rules, and 3 for its holidays.
  Then press e here to add an event, and a to hang a deadline under it.
  """

pub fn show(edit app: App) {
  ui.panel("", height: :fill, () => {
    if app.docket().outline.is_empty() { return ui.text(first_steps) }
    ui.with_size((_, height) => {
      (row, is_cut) = tree(app.docket(), app.entry_row)
      app.entry_row = row
      if app.selected_entry() is some(id) {
        separator(app.docket(), id)
        details(app.docket(), id, is_cut, height)
      }
    })
  })

  if ui.is_pressed(:char('e'), help: "event") { app.open_form(forms.new_event()) }
  if app.selected_entry() is some(id) { entry_keys(edit app, id) }
}

// With these, the help fills its line at 80 columns. Any more would take a row from the outline, so
// `c` and `m` are each listed only on the rows that they work on.
fn entry_keys(edit app: App, id: EntryId) {
  if ui.is_pressed(:char('a'), help: "add") { app.open_form(forms.new_deadline(id)) }
  if ui.is_pressed(:enter, help: "edit") { app.open_form(forms.edit_entry(app.docket().plan, id)) }
  if ui.is_pressed(:char('d'), help: "date") {
    app.open_form(forms.edit_entry(app.docket().plan, id), starts_at_date: true)
  }

  if ui.is_pressed(:char('f'), help: "done") { app.start_marking(id) }
  is_event = app.docket().entry(id).parent() is none
  if ui.is_pressed(:char('c'), help: if is_event { "copy" } else { "" }) { app.start_copy(id) }
  if ui.is_pressed(:char('m'), help: if is_event { "" } else { "move" }) { app.start_move(id) }
  if ui.is_pressed(:char('w'), help: "why") { app.explain(id) }
  if ui.is_pressed(:char('x'), help: "del") { app.start_removal(id) }
}

// Draws the outline, and returns the row that's selected now, and whether its name is cut.
pub fn tree(docket: Docket, selected: Size) -> (Size, Bool) {
  var cut_rows = List<Size>()
  chosen = ui.table_list("outline", columns, docket.outline.size, selected, (row, column) => {
    id = docket.outline[row]
    match column {
      0 => ui.with_size(height: :fixed(1), (width, _) => {
        title = indented_title(docket, id)
        if tui.display_width(title) > width { cut_rows.push(row) }
        is_event = docket.places[id].depth == 0
        ui.label(title, style: if is_event { styles.strong } else { styles.plain })
      })
      1 => date_cell(docket, id)
      else => basis_cell(docket, id)
    }
  })

  (chosen, cut_rows.has(chosen))
}

fn indented_title(docket: Docket, id: EntryId) -> Text {
  (depth, title) = (docket.places[id].depth, docket.entry(id).title)
  if depth == 0 { return title }
  level: Text = if depth > max_indent { "{depth}" } else { "" }
  "{"  ".repeat(min(depth, max_indent) - 1)}└{level} {title}"
}

pub fn date_cell(docket: Docket, id: EntryId) {
  date = days.show_or_undated(docket.date(id))
  if not cautions.oddities(docket, id).is_empty() {
    return ui.label("{date} !", style: styles.caution)
  }

  ui.label(date, style: date_style(docket, id))
}

fn date_style(docket: Docket, id: EntryId) -> Style {
  if docket.date(id) is none { return styles.caution }
  if docket.entry(id).ordered_day() is none { styles.plain } else { styles.ordered }
}

fn basis_cell(docket: Docket, id: EntryId) {
  if docket.mark(id) is some(mark) {
    word = if docket.was_done_late(id) { "DONE LATE" } else { "DONE" }
    return ui.label("{word} {days.plain(mark.day)}")
  }

  match docket.entry(id).timing {
    :event(_) => ui.label("")
    :deadline(_, :ordered(_, _)) => ui.label("FIXED BY ORDER", style: styles.ordered)
    :deadline(_, :counted(rule)) => ui.label(docket.plan.rules[rule].rule.period())
  }
}

// Takes no more than half of a panel of this height, however long the name is.
pub fn whole_name(docket: Docket, id: EntryId, panel_height: Size) {
  title = docket.entry(id).title
  ui.column(height: :at_most(panel_height / 2), () => ui.text(title, style: styles.strong))
}

// Long names can fill every line of the details, so this is said in the line above them.
fn separator(docket: Docket, id: EntryId) {
  if docket.plan.done_origin(id) is none { return ui.separator() }
  ui.row(() => {
    ui.label("── ", style: styles.muted)
    ui.label("Its dependents count from the day done. ")
    ui.column(width: :fill, () => ui.separator())
  })
}

// The cautions and the rule may quote long names too, so this grows to fit them.
fn details(docket: Docket, id: EntryId, is_cut: Bool, panel_height: Size) {
  ui.row(height: :at_most(max(panel_height - min_tree_height, min_details_height)), () => {
    ui.column(width: :fixed(0), height: :fixed(min_details_height), () => {})  // Only a strut.
    ui.column(width: :fill, () => {
      if is_cut { whole_name(docket, id, panel_height) }
      warnings = cautions.all(docket, id)
      if not warnings.is_empty() { ui.text("! {warnings.join(" ")}", style: styles.caution) }
      ui.text(explanation.summary(docket, id))
    })
  })
}
