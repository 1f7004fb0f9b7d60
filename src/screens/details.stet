// The space beneath the outline or the Due list, where the selected row is described.
import extra/term_ui as ui
import extra/tui
import /src/cautions
import /src/docket { Docket }
import /src/plan { EntryId }
import ./styles

// The list above keeps room for a heading, the selected row and a separator.
const min_list_height = 3

// Most rows' details fit in this, so the list seldom changes its height.
const min_height = 3

pub fn max_height(panel_height: Size) -> Size { max(panel_height - min_list_height, 1) }

// Grows to fit its children, and cuts off whatever the panel has no room for.
pub fn area(panel_height: Size, children: fn()) {
  ui.row(height: :at_most(max(max_height(panel_height), min_height)), () => {
    // There's no Length for "at least", so an empty column holds the row open.
    ui.column(width: :fixed(0), height: :fixed(min_height), () => {})
    ui.column(width: :fill, () => children())
  })
}

// All of an entry's cautions follow a single mark.
pub fn caution_line(docket: Docket, id: EntryId) -> tui.Run? {
  sentences = cautions.all(docket, id)
  if sentences.is_empty() { return none }
  tui.Run { text: "! {sentences.join(" ")}", style: styles.caution }
}

pub fn write(paragraph: tui.Run) { ui.text(paragraph.text, style: paragraph.style) }
