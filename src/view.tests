// A Session runs the view with no terminal.

const up = "\x1b[A"
const down = "\x1b[B"

// Types the keys, and returns the text on the screen.
fn press(edit app: App, keys: Str) -> Text {
  var session = ui.Session.new((80, 24))
  session.send_keys(keys)
  session.render((edit provider) => with ui.View = edit provider { show(edit app) }).text()
}

test "the arrows move through the table, and stop at its edges" {
  var app = App.new()
  expect press(edit app, "{up}{down}{down}").contains("Kindergarten") and app.cursor.row == 2
  _ = press(edit app, down.repeat(20))
  expect app.cursor.row == 12
}
