// A clerk at a screen of 80 by 24, with no terminal.
import io
import extra/term_ui as ui
import ./app { App }
import ./docket { Docket }
import ./folder { Folder }
import ./plan { EntryId }
import ./records { Records }
import ./samples { january_7, on }
import ./view

pub const up = "\x1b[A"
pub const down = "\x1b[B"
pub const right = "\x1b[C"
pub const home = "\x1b[H"
pub const end = "\x1b[F"
pub const escape = "\x1b"
pub const clear = "\x15"

// Goes from a new deadline's name to the list of rules, and picks the first.
pub const first_rule = "\t{down}"

// What comes before a notice's column of names, in a line that has no date.
pub const margin = " ".repeat(18)

// What a terminal sends when this text is pasted.
pub fn pasted(text: Str) -> Text { "\x1b[200~{text}\x1b[201~" }

pub data Clerk { app: App, session: ui.Session }

pub fn Clerk.new(docket: Docket) -> Clerk {
  io.make_folders("firm")
  var folder = Folder.open("firm")
  folder.save(Records { docket })
  Clerk { app: App { folder, today: on("2027-05-01") }, session: ui.Session.new((80, 24)) }
}

// The same on Thu 2027-01-07, and not in May.
pub fn Clerk.in_january(docket: Docket) -> Clerk {
  var clerk = Clerk(docket)
  clerk.app.today = january_7
  clerk
}

// Goes to the entry's row of the outline, and then types the keys as `press` does.
pub fn Clerk.press_on(edit self, id: EntryId, keys: Str) -> Text {
  @press("1{home}{down.repeat(@app.docket().row_of(id))}{keys}")
}

// Types the keys, and returns the screen with each run of spaces as one, and no side borders.
pub fn Clerk.press(edit self, keys: Str) -> Text {
  @press_exactly(keys).lines().map(line => squeezed(line.replace("│", " "))).join("\n")
}

// Types the keys, and returns the screen as it's drawn.
pub fn Clerk.press_exactly(edit self, keys: Str) -> Text {
  @session.send_keys(keys)
  @session.render((edit provider) => with ui.View = edit provider { view.show(edit @app) }).text()
}

// The highlighted row of the page, with each run of spaces as one.
pub fn Clerk.selection(edit self) -> Text {
  frame = @session.render((edit provider) => with ui.View = edit provider { view.show(edit @app) })

  // After the page's tab
  squeezed(ui.highlighted_text(frame).lines()[1..].join(" "))
}

// The lines of the notice that's open, exactly as they're saved.
pub fn Clerk.notice(self) -> List<Text> {
  some(:notice(index)) = @app.sheet else panic("no notice is open")
  @app.notices()[index].lines
}

// The status line, which is above the line of help. A screen's text leaves out its last blank
// lines.
pub fn message(screen: Str) -> Text { screen.lines().get(22) else "" }

// Makes each run of spaces or line breaks a single space.
pub fn squeezed(text: Str) -> Text { text.words().list().join(" ") }

// Leaves out spaces, line breaks, side borders and scroll bars, so that a text may wrap anywhere.
pub fn run_together(text: Str) -> Text {
  text.replace("│", " ").replace("┃", " ").words().list().join("")
}

pub fn saved_docket() -> Docket { Folder.open("firm").records.docket }
