// The day-by-day explanation of a date.
import extra/term_ui as ui
import extra/tui { Style }
import /src/app { App }
import /src/days
import /src/explanation { Line }
import /src/plan { EntryId }
import ./styles

pub fn show(edit app: App, id: EntryId, lines: Frozen<List<Line>>) {
  docket = app.docket()
  title = "Why \"{docket.entry(id).title}\" is {days.show_or_undated(docket.date(id))}"
  ui.panel(title, height: :fill, () => ui.scroll_list("why", lines.size, row => {
    ui.text(lines[row].text(docket.plan.calendar), style: line_style(lines[row]))
  }))

  if ui.is_pressed(:enter, help: "close") or ui.is_pressed(:escape) { app.sheet = none }
}

fn line_style(line: Line) -> Style {
  match line {
    :heading(_) => styles.strong
    :note(_) => styles.plain
    :caution(_) => styles.caution
    :step(step) => if step.role is :trigger | :skipped { styles.muted } else { styles.plain }
  }
}
