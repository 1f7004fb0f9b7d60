// The dialog for each form.
import extra/term_ui as ui
import /src/app { App }
import /src/counting { Unit, Way }
import /src/days
import /src/forms { DeadlineForm, HolidayForm, MarkForm, RuleForm }
import /src/plan { Origin, Plan, RuleId }
import ./styles

const width: ui.Length = :at_most(72)
const label_width = 16
const line_breaks = ascii_set("\r\n")

pub fn show(edit app: App) {
  if app.form is none { return }
  ui.dialog("form", heading(app), width: width, () => {
    if app.starts_at_date { ui.autofocus("date") }
    is_entered = fields(edit app)
    ui.separator()
    if app.status is :refused(reason) { ui.text(reason, style: styles.urgent) }
    ui.label("Enter save   Tab next field   Ctrl-U clear it   Esc cancel", style: styles.muted)

    if is_entered or ui.is_pressed(:enter) { app.submit_form() }
    if ui.is_pressed(:escape) { app.form = none }
  })
}

fn heading(app: App) -> Text {
  match app.form else panic("a dialog has a form") {
    :event(_) => "Event"
    :copy_event(form) => "Copy of \"{app.docket().entry(form.original).title}\""
    :deadline(form) => "Deadline under \"{app.docket().entry(form.parent).title}\""
    :mark(form) => "Mark \"{app.docket().entry(form.id).title}\" done"
    :rule(_) => "Counting rule"
    :holiday(_) => "Holiday"
  }
}

// This and the functions below return true when Enter is pressed in a text field.
fn fields(edit app: App) -> Bool {
  plan = app.folder.records.docket.plan
  edit open = app.form else return false
  match edit open {
    :event(form) => event_fields(edit form.title, edit form.date)
    :copy_event(form) => event_fields(edit form.title, edit form.date)
    :deadline(form) => deadline_fields(edit form, plan)
    :mark(form) => mark_fields(edit form)
    :rule(form) => rule_fields(edit form)
    :holiday(form) => holiday_fields(edit form)
  }
}

fn event_fields(edit title: Text, edit date: Text) -> Bool {
  on_title = text_field("title", "Name", edit title, "Hearing on the motion")
  on_date = date_field("Date", edit date, "Leave it blank if it isn't known yet.")
  on_title or on_date
}

fn deadline_fields(edit form: DeadlineForm, plan: Plan) -> Bool {
  on_title = text_field("title", "Name", edit form.title, "Reply brief")
  labeled("Rule", () => form.rule = rule_choice(plan, form.rule))
  hint(form.rule.map(id => plan.rules[id].rule.text()) else "")
  on_date = date_field("Fixed by order", edit form.ordered, "Leave it blank to count by the rule.")
  catch_stray_text(edit form.ordered)
  on_title or on_date
}

fn rule_choice(plan: Plan, picked: RuleId?) -> RuleId? {
  var options: List<RuleId?> = [none]
  for id, _ in plan.rules { options.push(id) }
  selected = options.find(picked) else panic("no rule is removed while a form is open")
  chosen = ui.list("rule", options.size, selected, height: :fixed(min(options.size, 8)), row => {
    mark = if row == selected { "(*)" } else { "( )" }
    id = options[row] else return ui.label("{mark} No rule, only an order")
    ui.label("{mark} {plan.rules[id].name}")
  })

  options[chosen]
}

fn mark_fields(edit form: MarkForm) -> Bool {
  on_date = date_field("Done on", edit form.date, "Leave it blank to reopen the deadline.")
  choice("Dependents count from", edit form.origin, [
    (Origin.due_date, "its due date"),
    (Origin.day_done, "the day done"),
  ])
  hint("Left and Right choose.")
  catch_stray_text(edit form.date)
  on_date
}

fn rule_fields(edit form: RuleForm) -> Bool {
  on_name = text_field("name", "Name", edit form.name, "Time to respond")
  on_count = text_field("count", "Days", edit form.count, "a number")
  choice("Counting", edit form.unit, [
    (Unit.calendar_days, "calendar days"),
    (Unit.working_days, "working days"),
  ])
  choice("Direction", edit form.way, [
    (Way.later, "after the trigger"),
    (Way.earlier, "before the trigger"),
  ])
  choice("On a closed day", edit form.roll, [
    (Way.later, "roll later"),
    (Way.earlier, "roll earlier"),
  ])
  hint("Left and Right choose.")
  on_name or on_count
}

fn holiday_fields(edit form: HolidayForm) -> Bool {
  on_name = text_field("name", "Name", edit form.name, "Memorial Day")
  on_date = date_field("Date", edit form.date, "Each year's holiday is entered by itself.")
  on_name or on_date
}

fn choice<T: Equal + Copy>(title: Str, edit value: T, options: [(T, Str)]) {
  from options

  var chosen: Size =
    options.find_where(option => option.0 == value) else panic("every value is an option")
  titles = options.map(option => "{if option.0 == value { "(*)" } else { "( )" }} {option.1}")
  labeled(title, () => ui.tabs(title, titles.map(text => text[..]), edit chosen))
  value = options[chosen].0
}

fn labeled(title: Str, children: fn()) {
  ui.row(() => {
    ui.label(title, style: styles.strong, width: :fixed(max(label_width, title.size + 1)))
    children()
  })
}

fn hint(text: Str) { labeled("", () => ui.label(text, style: styles.muted)) }

fn text_field(name: Str, title: Str, edit value: Text, example: Str) -> Bool {
  var is_entered = false
  labeled(title, () => is_entered = ui.text_input(name, edit value, placeholder: example))
  is_entered
}

// Reads the date back with its day of the week, which shows up most slips.
fn date_field(title: Str, edit value: Text, if_blank: Str) -> Bool {
  is_entered = text_field("date", title, edit value, "YYYY-MM-DD")
  reading: Text = match days.parse(value) {
    some(day) => "{days.show(day)}. Add +7 or -7 to shift it by a week."
    none if value.is_blank() => if_blank
    none => "Not a date yet."
  }

  hint(reading)
  is_entered
}

// A list or a choice has no use for text, so what's typed or pasted there goes on to the date. The
// focus only moves in time for the next key, so this one is added here, on one line.
fn catch_stray_text(edit date: Text) {
  ui.on_event(event => {
    match event {
      :key(:char(typed), :plain) => date.push_char(typed)
      :paste(text) => date.add(text.split_in(line_breaks).filter(line => line != "").join(" "))
      else => return false
    }

    ui.focus("date")
    true
  })
}
