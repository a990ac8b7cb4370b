// A Session runs the view with no terminal.

fn frame_after(text: Str, keys: Str) -> tui.Frame {
  var app = App.new("draft.md", text), session = ui.Session.new((80, 24))
  session.send_keys(keys)
  session.render((edit provider) => with ui.View = edit provider { show(edit app) })
}

test "the screen shows the text as it's typed, with line numbers and the cursor" {
  frame = frame_after("world", "hello\r")
  expect frame.text().lines()[..3] == [" draft.md", "1   hello", "2   world"]
  expect frame.cursor == (4, 2)
}
