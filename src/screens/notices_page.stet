// The change notices that have been issued.
import extra/term_ui as ui
import /src/app { App }
import /src/days
import ./widgets

const columns = [
  ui.TableColumn { title: "No.", width: :fixed(5), align: :right },
  ui.TableColumn { title: "Issued", width: :fixed(14) },
  ui.TableColumn { title: "Change" },
]

// Lists them with the newest first.
pub fn show(edit app: App) {
  count = app.notices().size
  ui.panel("", height: :fill, () => {
    if count == 0 {
      return ui.text("There are no notices yet. One is issued whenever a change affects a date.")
    }

    app.notice_row = ui.table_list("notices", columns, count, app.notice_row, (row, column) => {
      issued = app.notices()[count - 1 - row]
      match column {
        0 => ui.label("{count - row}", align: :right)
        1 => ui.label(days.show(issued.issued))
        else => ui.label(issued.cause)
      }
    })
  })

  if count == 0 { return }
  index = count - 1 - app.notice_row
  if ui.is_pressed(:enter, help: "read") { app.sheet = :notice(index) }
  print_key(edit app, index)
}

// Fills the screen with one notice.
pub fn show_one(edit app: App, index: Size) {
  issued = app.notices()[index]
  ui.panel(issued.title(index + 1), height: :fill, () => {
    ui.text(issued.cause)
    ui.separator()
    ui.scroll_list("notice", issued.lines.size, row => widgets.notice_line(issued.lines[row]))
  })

  if ui.is_pressed(:enter, help: "close") or ui.is_pressed(:escape) { app.sheet = none }
  print_key(edit app, index)
}

fn print_key(edit app: App, index: Size) {
  if ui.is_pressed(:char('p'), help: "print to a file") { app.print_notice(index) }
}
