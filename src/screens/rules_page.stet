// The firm's counting rules.
import extra/term_ui as ui
import /src/app { App }
import /src/forms
import /src/plan { Plan }

const columns = [
  ui.TableColumn { title: "Rule" },
  ui.TableColumn { title: "Counts", width: :fixed(26) },
  ui.TableColumn { title: "On a closed day", width: :fixed(16) },
]

pub fn show(edit app: App) {
  ui.panel("", height: :fill, () => {
    if app.docket().plan.rules.is_empty() {
      return ui.text("There are no rules yet. Press a to add one, such as 10 calendar days after.")
    }

    app.rule_row = rule_list(app.docket().plan, app.rule_row)
  })

  if ui.is_pressed(:char('a'), help: "add") { app.open_form(forms.new_rule(app.docket().plan)) }
  id = app.docket().plan.rules.keys().get(app.rule_row) else return
  if ui.is_pressed(:enter, help: "edit") { app.open_form(forms.edit_rule(app.docket().plan, id)) }
  if ui.is_pressed(:char('x'), help: "remove") { app.attempt(:remove_rule(id)) }
}

fn rule_list(plan: Plan, selected: Size) -> Size {
  rules = plan.rules.values()
  ui.table_list("rules", columns, rules.size, selected, (row, column) => {
    named = rules[row]
    match column {
      0 => ui.label(named.name)
      1 => ui.label(named.rule.period())
      else => ui.label("rolls {named.rule.roll.name}")
    }
  })
}
