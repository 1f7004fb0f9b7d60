// Moving or removing a branch. Each shows every date that would be affected before anything is
// changed.
import extra/term_ui as ui
import /src/app { App, Move, Preview }
import /src/plan { EntryId }
import ./styles
import ./widgets

pub fn show_move(edit app: App, move: Move) {
  ui.panel("Hang \"{app.docket().entry(move.id).title}\" under…", height: :fill, () => {
    ui.with_size((_, height) => {
      (row, is_cut) = widgets.tree(app.docket(), move.target_row)
      if row != move.target_row or move.as_of != app.today { app.aim_move(move.id, row) }
      if is_cut {
        ui.separator()
        widgets.whole_name(app.docket(), app.docket().outline[row], height)
      }
    })
  })

  ui.panel("Dates affected (Tab to scroll)", height: :fill, () => {
    // Each target has a list of its own, which starts at the top, with the newly earlier dates.
    ui.component("{move.target_row}", () => preview(move.preview))
  })

  if ui.is_pressed(:enter, help: "move it here") {
    app.attempt(:move(move.id, app.docket().outline[move.target_row]))
  }

  if ui.is_pressed(:escape, help: "cancel") { app.sheet = none }
}

pub fn show_removal(edit app: App, id: EntryId, outcome: Preview) {
  question = "Remove \"{app.docket().entry(id).title}\" and everything under it?"
  ui.panel(question, height: :fill, () => preview(outcome))
  if ui.is_pressed(:char('y'), help: "remove") { app.attempt(:remove_entry(id)) }
  if ui.is_pressed(:escape, help: "keep") { app.sheet = none }
}

fn preview(outcome: Preview) {
  match outcome {
    :impossible(reason) => ui.text(reason, style: styles.urgent)
    :no_effect => ui.text("No date would change.")
    :affects(lines) => ui.scroll_list("preview", lines.size, row => widgets.notice_line(lines[row]))
  }
}
