// What's overdue, due today and coming.
import extra/term_ui as ui
import extra/tui
import /src/app { App }
import /src/docket { Docket }
import /src/due { Row, Section }
import /src/plan { EntryId }
import ./details
import ./styles
import ./widgets

// A line of the list on the screen. Each Size is a position among the rows.
type Line = heading(Section, first_row: Size) | row(Size)

pub fn show(edit app: App) {
  // The list is worked out each time that it's drawn, so it follows every change and the date.
  app.refresh_due_list()
  rows = app.due_list
  ui.panel("", height: :fill, () => {
    if rows.is_empty() { return ui.text(due.nothing_due) }
    ui.with_size((width, height) => {
      app.due_row = sections(app.docket(), rows, app.due_row)
      ui.separator()
      describe(app.docket(), rows[app.due_row].id, width, height)
    })
  })

  if rows.get(app.due_row) is some(row) { row_keys(edit app, row.id) }
  if ui.is_pressed(:char('p'), help: "print to a file") { app.print_due_list() }
}

fn row_keys(edit app: App, id: EntryId) {
  if ui.is_pressed(:enter, help: "go to it") { app.show_in_outline(id) }
  if ui.is_pressed(:char('f'), help: "done") { app.start_marking(id) }
  if ui.is_pressed(:char('w'), help: "why") { app.explain(id) }
}

// Draws the rows under their headings, and returns the row that's selected now.
fn sections(docket: Docket, rows: [Row], selected: Size) -> Size {
  var lines = List<Line>()
  for at, row in rows {
    if due.starts_section(rows, at) { lines.push(:heading(row.section, at)) }
    lines.push(:row(at))
  }

  current = lines.find(:row(selected)) else panic("a row is selected")
  chosen = ui.list("due", lines.size, current, at => match lines[at] {
    :heading(section, _) => heading(section)
    :row(position) => entry(docket, rows[position].id)
  })

  // The selection steps over a heading, the way that it was going.
  match lines[chosen] {
    :row(position) => position
    :heading(_, first) => if chosen < current and first > 0 { first - 1 } else { first }
  }
}

fn heading(section: Section) {
  ui.label(section.heading, style: if section is :overdue { styles.urgent } else { styles.strong })
}

fn entry(docket: Docket, id: EntryId) {
  ui.row(() => {
    ui.row(width: :fixed(due.name_column), () => {
      ui.label("  ")
      widgets.date_cell(docket, id)
    })

    ui.label(docket.full_title(id), width: :fill)
  })
}

// Nothing here is ever cut off. Unlike the outline, this measures its text, since it has to know
// when to scroll instead.
fn describe(docket: Docket, id: EntryId, width: Size, panel_height: Size) {
  var paragraphs: List<tui.Run> = [tui.Run { text: docket.full_title(id), style: styles.strong }]
  if details.caution_line(docket, id) is some(line) { paragraphs.push(line) }

  max_height = details.max_height(panel_height)
  if paragraphs.sum(paragraph => tui.wrap([paragraph], width).size) <= max_height {
    return details.area(panel_height, () => write(paragraphs))
  }

  ui.label("Tab to scroll this, and again to go back to the list.", style: styles.muted)
  ui.scroll("details {Int(id)}", height: :fixed(max_height - 1), () => write(paragraphs))
}

fn write(paragraphs: [tui.Run]) {
  for paragraph in paragraphs { details.write(paragraph) }
}
