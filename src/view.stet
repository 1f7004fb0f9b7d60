// The frame around every page, and the keys that work on all of them.
import unicode
import extra/term_ui as ui
import ./app { App, Page }
import ./days
import ./screens/calendar_page
import ./screens/dialogs
import ./screens/due_page
import ./screens/notices_page
import ./screens/outline_page
import ./screens/proposals
import ./screens/rules_page
import ./screens/styles
import ./screens/why

// This runs several times for each key, so the docket changes only inside a handler.
pub fn show(edit app: App) {
  // The status line is about the last key.
  ui.intercept_keys(_ => {
    app.status = :quiet
    false
  })

  app.refresh_status()
  header(app)
  match app.sheet {
    none => page(edit app)
    some(:notice(index)) => notices_page.show_one(edit app, index)
    some(:moving(move)) => proposals.show_move(edit app, move)
    some(:removing(id, preview)) => proposals.show_removal(edit app, id, preview)
    some(:why(id, lines)) => why.show(edit app, id, lines)
  }

  if ui.is_pressed(:char('q'), help: "quit") { ui.quit() }
  status_line(app)
  if app.form is none { ui.key_help() } else { ui.label("") }
  dialogs.show(edit app)
}

fn header(app: App) {
  _ = ui.every("clock", 1s)  // The day can change while no key is pressed.
  ui.row(() => {
    for tab in Page.all {
      style = if tab == app.page { styles.current_page } else { styles.plain }
      ui.label(" {tab.key} {tab.title} ", style: style)
    }

    ui.spacer()
    ui.label("Today is {days.show(app.today)} ", style: styles.muted)
  })
}

fn page(edit app: App) {
  match app.page {
    :outline => outline_page.show(edit app)
    :rules => rules_page.show(edit app)
    :calendar => calendar_page.show(edit app)
    :notices => notices_page.show(edit app)
    :due => due_page.show(edit app)
  }

  for tab in Page.all {
    if ui.is_pressed(:char(tab.key)) { app.page = tab }
  }

  if ui.is_pressed(:char('u'), help: "undo") { app.undo() }
}

fn status_line(app: App) {
  match app.status {
    :quiet => ui.label("")
    :done(message) => ui.label(message)
    :warned(message, _) => ui.label(message, style: styles.caution)
    :printed(path) => ui.row(() => {
      ui.label("Printed to ")

      // A long path loses its start, since the file's name is at its end.
      ui.with_size(
        height: :fixed(1),
        (columns, _) => ui.label(unicode.truncate_start(path, columns)),
      )
    })
    :refused(_) if app.form is not none => ui.label("")  // The dialog shows it.
    :refused(reason) => ui.text(reason, style: styles.urgent)
  }
}
