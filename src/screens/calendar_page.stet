// The working week.
import extra/term_ui as ui
import /src/app { App }
import /src/days { Weekday }
import ./styles

pub fn show(edit app: App) { ui.row(height: :fill, () => working_week(edit app)) }

fn working_week(edit app: App) {
  ui.panel("Working week", width: :fixed(22), () => {
    app.weekday_row = ui.list("week", Weekday.all.size, app.weekday_row, row => {
      weekday = Weekday.all[row]
      if app.docket().plan.calendar.closed_weekdays.has(weekday) {
        ui.label("{weekday.title.pad_end(11)}closed", style: styles.muted)
      } else {
        ui.label("{weekday.title.pad_end(11)}open")
      }
    })

    if ui.is_pressed(:char(' '), help: "open or close") {
      app.attempt(:toggle_weekday(Weekday.all[app.weekday_row]))
    }
  })
}
