// A Session runs the view with no terminal.
import system { FakeDisk }
import ./files

with Fs, Disk = FakeDisk.new()

fn frame_after(text: Str, keys: Str) -> tui.Frame {
  Fs.files["draft.md"] = copy text.bytes
  var app = App.new("draft.md", files.load("draft.md")), session = ui.Session.new((80, 24))
  session.send_keys(keys)
  session.render((edit provider) => with ui.View = edit provider { show(edit app, "draft.md") })
}

test "the screen shows the text as it's typed, with line numbers and the cursor" {
  frame = frame_after("world", "hello\r")
  expect frame.text().lines()[..3] == [" draft.md (unsaved)", "1   hello", "2   world"]
  expect frame.cursor == (4, 2)
}
