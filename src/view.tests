// A Session runs the view with no terminal.
import system { FakeDisk }
import ./drafts { fenced }
import ./files
import ./keys { backspace, down, end, undo }

with Fs, Disk = FakeDisk.new()

fn frame_after(text: Str, keys: Str) -> tui.Frame {
  Fs.files["draft.md"] = copy text.bytes
  var app = App.new("draft.md", files.load("draft.md")), session = ui.Session.new((80, 24))
  session.send_keys(keys)
  session.render((edit provider) => with ui.View = edit provider { show(edit app, "draft.md") })
}

test "the screen shows the text as it's typed, with line numbers and the cursor" {
  frame = frame_after("world", "hello\r")
  expect frame.text().lines()[..3] == [" draft.md (unsaved)", "  1   hello", "  2   world"]
  expect frame.cursor == (6, 2)
}

const year = fenced("abnf", "year = 4DIGIT") + fenced("valid year", "20x7")

// Returns the text that's drawn in reverse.
fn highlighted(frame: tui.Frame) -> List<Text> {
  frame.runs().flat_map(runs => runs.filter(run => run.style.reverse).map(run => run.text))
}

test "a failing example is marked where it stops matching" {
  frame = frame_after(year, "")
  expect frame.text().lines()[0].ends_with("✗ 1 failing")
  expect frame.text().lines()[4..6] == ["  4 ✗ ```valid year  failing", "  5 │ 20x7"]
  expect highlighted(frame) == ["x"]
  expect highlighted(frame_after(year.replace("20x7", "202"), "")) == [" "]
}

test "the marks follow each key, in an example or in a rule" {
  expect frame_after(year, "{down.repeat(4)}{end}{backspace}{backspace}27")
    .text()
    .contains("✓ 1 passing")
  in_rule = "{down}{end} / \"20x7"
  expect frame_after(year, in_rule).text().lines()[0].ends_with("? 1 unchecked  ! 1 error")
  expect frame_after(year, "{in_rule}\"").text().contains("✓ 1 passing")
  expect frame_after(year, "{down}{end}S").text().lines()[0].ends_with("? 1 unchecked  ! 1 warning")
  expect frame_after(year, "{down}{end}S{undo}").text().contains("✗ 1 failing")
}

test "tabs and wide characters line up with the cursor and the marks" {
  frame = frame_after(fenced("valid ALPHA", "a\t日\tb"), "{down}{end}")
  expect frame.text().lines()[2] == "  2 │ a       日      b" and frame.cursor == (23, 2)
}
