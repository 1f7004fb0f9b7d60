// A Session runs the view with no terminal.

// Returns the text on the screen after these keys are typed.
fn screen_after(keys: Str) -> Text {
  var app = App {}, session = ui.Session.new((40, 12))
  session.send_keys(keys)
  frame = session.render((edit provider) => with ui.View = edit provider { show(edit app) })
  frame.text()
}

test "a digit opens or closes that day of the week" {
  expect screen_after("").contains("Saturday: closed")
  expect screen_after("6").contains("Saturday: open")
}
