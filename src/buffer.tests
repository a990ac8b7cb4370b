import ./keys { cut, down, end, page_down, paste, redo, right, undo, up }

// Types in a view of 10 columns and 3 rows.
fn after_keys(text: Str, keys: Str) -> Buffer {
  var buffer = Buffer.new(text), parser = tui.InputParser.new(1000)
  buffer.fit(10, 3)
  parser.push(keys)
  while parser.next() is some(event) {
    _ = buffer.handle(event)
    buffer.fit(10, 3)
  }

  buffer
}

fn Buffer.shown(self) -> List<Text> {
  @visible_rows().map(row => copy @page.text[row.start..row.end])
}

test "typing, undo and redo" {
  expect after_keys("ab", "{right}x\ry").page.text == "ax\nyb"
  expect after_keys("ab", "{right}x{undo}").page.text == "ab"
  expect after_keys("ab", "{right}x{undo}{redo}").page.text == "axb"
}

test "long lines wrap at spaces" {
  expect after_keys("one two three\n\nfour", "").shown() == ["one two ", "three", ""]
}

test "Up and Down move by rows, and keep their column past a short one" {
  expect after_keys("one two three", "{right}{down}!").page.text == "one two t!hree"
  expect after_keys("abcd\nx\nabcd", "{end}{down}{down}!").page.text == "abcd\nx\nabcd!"
  expect after_keys("日本語\nabcd", "{down}{end}{up}!").page.text == "日本!語\nabcd"
}

test "the view scrolls only as far as it has to" {
  expect after_keys("1\n2\n3\n4\n5", down.repeat(3)).shown() == ["2", "3", "4"]
  expect after_keys("1\n2\n3\n4\n5", "{page_down}{page_down}{up}").shown() == ["3", "4", "5"]
}

test "the cursor is always in view" (text: Text, events: List<tui.Event>, width: u8, height: u8) {
  var buffer = Buffer.new(text)
  for event in events {
    _ = buffer.handle(event)
    buffer.fit(width, height)
    expect buffer.visible_rows().any(row => row.start <= buffer.cursor() <= row.end)
    expect buffer.page.text == buffer.editor.text()
  }
}

test "lines that are cut one after another are pasted together" {
  expect after_keys("1\n2\n3\n", "{cut}{cut}{down}{paste}").page.text == "3\n1\n2\n"
  expect after_keys("1\n2\n3\n", "{cut}{down}{cut}{paste}{paste}").page.text == "2\n3\n3\n"
  expect after_keys("1\n2", "{cut}{cut}{cut}{undo}").page.text == "2"
}

test "a search goes round, and ignores case" {
  var buffer = Buffer.new("éa Éb éB")
  expect buffer.find("b") and buffer.cursor() == 6
  expect buffer.find("éb") and buffer.cursor() == 8
  expect buffer.find("é") and buffer.cursor() == 0
  expect not buffer.find("c") and buffer.cursor() == 0
}
