// The holidays and the working week.
import extra/term_ui as ui
import /src/app { App }
import /src/days { Weekday }
import /src/forms { HolidayForm }
import ./styles

pub fn show(edit app: App) {
  ui.row(height: :fill, () => {
    holidays(edit app)
    working_week(edit app)
  })

  if ui.is_pressed(:char('a'), help: "add a holiday") { app.open_form(:holiday(HolidayForm {})) }
}

fn holidays(edit app: App) {
  listed = app.docket().plan.calendar.holidays.entry_list().sorted_by(holiday => holiday.key)
  ui.panel("Holidays", width: :fill, () => {
    if listed.is_empty() { ui.text("There are no holidays yet.") }
    app.holiday_row = ui.list("holidays", listed.size, app.holiday_row, row => {
      ui.label("{days.show(listed[row].key)}  {listed[row].value}")
    })

    if listed.get(app.holiday_row) is some(holiday) and ui.is_pressed(:char('x'), help: "remove") {
      app.attempt(:remove_holiday(holiday.key))
    }
  })
}

fn working_week(edit app: App) {
  ui.panel("Working week (Tab)", width: :fixed(24), () => {
    app.weekday_row = ui.list("week", Weekday.all.size, app.weekday_row, row => {
      weekday = Weekday.all[row]
      if app.docket().plan.calendar.closed_weekdays.has(weekday) {
        ui.label("{weekday.title.pad_end(11)}closed", style: styles.muted)
      } else {
        ui.label("{weekday.title.pad_end(11)}open")
      }
    })

    if ui.is_pressed(:char(' '), help: "open or close") {
      app.attempt(:toggle_weekday(Weekday.all[app.weekday_row]))
    }
  })
}
