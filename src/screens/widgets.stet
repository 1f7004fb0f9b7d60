// What more than one screen draws.
import extra/term_ui as ui
import extra/tui { Style }
import /src/cautions
import /src/days
import /src/docket { Docket }
import /src/notice
import /src/plan { EntryId }
import /src/shifts { Effect }
import ./styles

// Deeper entries show their level as a number, to leave room for their titles.
const max_indent = 8

const columns = [
  ui.TableColumn { title: "Event or deadline" },
  ui.TableColumn { title: "Date", width: :fixed(16) },
  ui.TableColumn { title: "Counted", width: :fixed(24) },
]

// Draws the outline, and returns the row that's selected now, and whether its name is cut.
pub fn tree(docket: Docket, selected: Size) -> (Size, Bool) {
  var cut_rows = List<Size>()
  chosen = ui.table_list("outline", columns, docket.outline.size, selected, (row, column) => {
    id = docket.outline[row]
    match column {
      0 => ui.with_size(height: :fixed(1), (width, _) => {
        title = indented_title(docket, id)
        if tui.display_width(title) > width { cut_rows.push(row) }
        is_event = docket.places[id].depth == 0
        ui.label(title, style: if is_event { styles.strong } else { styles.plain })
      })
      1 => date_cell(docket, id)
      else => basis_cell(docket, id)
    }
  })

  (chosen, cut_rows.has(chosen))
}

fn indented_title(docket: Docket, id: EntryId) -> Text {
  (depth, title) = (docket.places[id].depth, docket.entry(id).title)
  if depth == 0 { return title }
  level: Text = if depth > max_indent { "{depth}" } else { "" }
  "{"  ".repeat(min(depth, max_indent) - 1)}└{level} {title}"
}

pub fn date_cell(docket: Docket, id: EntryId) {
  date = days.show_or_undated(docket.date(id))
  if not cautions.oddities(docket, id).is_empty() {
    return ui.label("{date} !", style: styles.caution)
  }

  ui.label(date, style: date_style(docket, id))
}

fn date_style(docket: Docket, id: EntryId) -> Style {
  if docket.date(id) is none { return styles.caution }
  if docket.entry(id).ordered_day() is none { styles.plain } else { styles.ordered }
}

fn basis_cell(docket: Docket, id: EntryId) {
  if docket.mark(id) is some(mark) {
    word = if docket.was_done_late(id) { "DONE LATE" } else { "DONE" }
    return ui.label("{word} {days.plain(mark.day)}")
  }

  match docket.entry(id).timing {
    :event(_) => ui.label("")
    :deadline(_, :ordered(_, _)) => ui.label("FIXED BY ORDER", style: styles.ordered)
    :deadline(_, :counted(rule)) => ui.label(docket.plan.rules[rule].rule.period())
  }
}

// Takes no more than half of a panel of this height, however long the name is.
pub fn whole_name(docket: Docket, id: EntryId, panel_height: Size) {
  title = docket.entry(id).title
  ui.column(height: :at_most(panel_height / 2), () => ui.text(title, style: styles.strong))
}

// A long name or warning wraps within its own column, clear of the dates.
pub fn notice_line(text: Str) {
  style = line_style(text)
  (date, words) = notice.columns(text) else return ui.text(text, style: style)
  ui.row(() => {
    ui.label(date, width: :fixed(date.size))
    ui.text(words, style: style, width: :fill)
  })
}

fn line_style(text: Str) -> Style {
  if text == Effect.earlier.heading { return styles.urgent }
  if notice.is_heading(text) { return styles.strong }
  if notice.is_caution(text) { styles.caution } else { styles.plain }
}
