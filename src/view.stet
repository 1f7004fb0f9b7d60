// What the screen shows, and what each key does.
import extra/term_ui as ui
import ./app { App }
import ./days { Weekday }

// This runs again after every key, so the state changes only inside a handler.
pub fn show(edit app: App) {
  ui.panel("Working week", height: :fill, () => {
    for index, weekday in Weekday.all {
      state = if app.calendar.closed_weekdays.has(weekday) { "closed" } else { "open" }
      ui.label("{index + 1} {weekday.title}: {state}")
      if ui.is_pressed(:char(Char("1234567"[index]))) { app.calendar.toggle(weekday) }
    }
  })

  if ui.is_pressed(:char('q'), help: "quit") { ui.quit() }
  ui.key_help()
}
