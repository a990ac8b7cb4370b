import ./keys { cut, down, end, page_down, paste, redo, right, undo, up }

// Types in a view of 10 columns and 3 rows.
fn after_keys(text: Str, keys: Str) -> Buffer {
  var buffer = Buffer.new(text), parser = tui.InputParser.new(1000)
  buffer.fit(10, 3)
  parser.push(keys)
  while parser.next() is some(event) {
    _ = buffer.handle(event)
    buffer.fit(10, 3)
  }

  buffer
}

fn Buffer.shown(self) -> List<Text> {
  @visible_rows().map(row => copy @page.text[row.start..row.end])
}

test "typing, undo and redo" {
  expect after_keys("ab", "{right}x\ry").page.text == "ax\nyb"
  expect after_keys("ab", "{right}x{undo}").page.text == "ab"
  expect after_keys("ab", "{right}x{undo}{redo}").page.text == "axb"
}

test "long lines wrap at spaces" {
  expect after_keys("one two three\n\nfour", "").shown() == ["one two ", "three", ""]
}

test "Up and Down move by rows, and keep their column past a short one" {
  expect after_keys("one two three", "{right}{down}!").page.text == "one two t!hree"
  expect after_keys("abcd\nx\nabcd", "{end}{down}{down}!").page.text == "abcd\nx\nabcd!"
  expect after_keys("日本語\nabcd", "{down}{end}{up}!").page.text == "日本!語\nabcd"
}

test "the view scrolls only as far as it has to" {
  expect after_keys("1\n2\n3\n4\n5", down.repeat(3)).shown() == ["2", "3", "4"]
  expect after_keys("1\n2\n3\n4\n5", "{page_down}{page_down}{up}").shown() == ["3", "4", "5"]
}

test "the cursor is always in view" (text: Text, events: List<tui.Event>, width: u8, height: u8) {
  var buffer = Buffer.new(text)
  for event in events {
    _ = buffer.handle(event)
    buffer.fit(width, height)
    expect buffer.visible_rows().any(row => row.start <= buffer.cursor() <= row.end)
    expect buffer.page.text == buffer.editor.text()
  }
}

test "lines that are cut one after another are pasted together" {
  expect after_keys("1\n2\n3\n", "{cut}{cut}{down}{paste}").page.text == "3\n1\n2\n"
  expect after_keys("1\n2\n3\n", "{cut}{down}{cut}{paste}{paste}").page.text == "2\n3\n3\n"
  expect after_keys("1\n2", "{cut}{cut}{cut}{undo}").page.text == "2"
}

test "a search goes round, and ignores case" {
  var buffer = Buffer.new("éa Éb éB")
  expect buffer.find("b") and buffer.cursor() == 6
  expect buffer.find("éb") and buffer.cursor() == 8
  expect buffer.find("é") and buffer.cursor() == 0
  expect not buffer.find("c") and buffer.cursor() == 0
}

// Returns the text with a | at the cursor.
fn Buffer.marked(self) -> Text { "{@page.text[..@cursor()]}|{@page.text[@cursor()..]}" }

test "in a new text, the cursor keeps its line and the characters before it, if it can" {
  (before, after) = each(
    ("a\n2|7\n", "long\né|0271\n"),
    ("é日|x", "ab|cd"),
    ("e\u{301}|x", "a|bc"),
    ("a|b", "e\u{301}|x"),
    ("a\nbcd|", "a\nb|\nlonger"),
    ("a\nb|c", "a\n|\nlonger"),
    ("abc|", "a|\r\nb\n"),
    ("a\n|b", "long|"),
    ("a\n\nb|", "long\n|"),
    ("a|", "|"),
    ("|", "|a"),
  )

  var buffer = Buffer.new(before.replace("|", ""))
  buffer.jump_to(before.find('|') else panic("there's no cursor"))
  buffer.replace_text(after.replace("|", ""))
  expect buffer.marked() == after
}

test "in a new text, the view keeps its top line" {
  var buffer = after_keys("1\n2\n3\n4\n5\n6", down.repeat(4) + up)
  buffer.replace_text(each("", "a longer line") + "\nb\nc\nd\ne\nf")
  buffer.fit(10, 3)
  expect buffer.shown() == ["c", "d", "e"]
}

test "a new text is one step for undo and redo, apart from the typing around it" {
  var buffer = after_keys("b", "a")
  buffer.replace_text("new")
  buffer.replace_text("new")
  _ = buffer.handle(:key(:char('!'), :plain))
  texts = "zzzyyy".char_list().map(letter => {
    _ = buffer.handle(:key(:char(letter), :ctrl))
    copy buffer.page.text
  })

  expect texts == ["new", "ab", "b", "ab", "new", "n!ew"]
}

test "any text can replace any other, and be undone and redone" (
  texts: [Text; 3],
  events: List<tui.Event>,
) {
  var buffer = Buffer.new(texts[0])
  for event in events {
    _ = buffer.handle(event)
    buffer.fit(10, 3)
  }

  for text in texts[1..] {
    before = copy buffer.page.text
    buffer.replace_text(text)
    expect buffer.page.text == text and buffer.editor.text() == text
    if text == before { continue }
    _ = buffer.handle(:key(:char('z'), :ctrl))
    expect buffer.page.text == before
    _ = buffer.handle(:key(:char('y'), :ctrl))
    expect buffer.page.text == text
    buffer.fit(10, 3)
    expect buffer.visible_rows().any(row => row.start <= buffer.cursor() <= row.end)
  }
}

test "a text can be replaced after an undo has left the view's top inside a character" {
  var buffer = after_keys("日本語\n".repeat(6), down.repeat(5))
  buffer.replace_text("a".repeat(each(0..80)) + "\nb\nc\nd\ne\nf")
  _ = buffer.handle(:key(:char('z'), :ctrl))
  buffer.replace_text("1\n2\n3\n4\n5\n6\n7")
  expect buffer.marked() == "1\n2\n3\n4\n5\n|6\n7"
}

test "large new texts don't push what I typed out of reach" {
  var buffer = after_keys("", "mine")
  for letter in "abcdefghijklmnopqrst".chars { buffer.replace_text("{letter}".repeat(1 << 20)) }
  for _ in 0..20 { _ = buffer.handle(:key(:char('z'), :ctrl)) }
  expect buffer.page.text.first_bytes(5) == "mine"
}

// Presses Ctrl and a letter for as long as there's a step to take, and returns the text after each.
fn Buffer.walk(edit self, letter: Char) -> List<Text> {
  var texts = List<Text>()
  loop {
    var probe = copy @editor
    if not (if letter == 'z' { probe.undo() } else { probe.redo() }) { return texts }
    _ = @handle(:key(:char(letter), :ctrl))
    texts.push(@page.text)
  }
}

// Returns every text that undo and redo reach, oldest first, and how many are yet to be redone.
fn history(buffer: Buffer) -> (List<Text>, Size) {
  var walker = copy buffer
  undone = walker.walk('y').size
  newest: List<Text> = [walker.page.text]
  texts = (newest + walker.walk('z')).reversed()
  expect walker.walk('y') == texts[1..]
  (texts, undone)
}

type Step = keys(u8) | undo | redo | new_text(u8)

test "a new text adds to what undo and redo can reach, and takes nothing away" (steps: List<Step>) {
  texts = ["", "a", "\u{301}\r\n", "one\ntwo"]
  edits: List<Text> = [
    "a",
    "\r",
    keys.backspace,
    right,
    cut,
    paste,
    keys.pasted("é b"),
    "x{right}{keys.backspace}",
  ]

  var buffer = Buffer.new(each(texts)), parser = tui.InputParser.new(1000)
  for step in steps.first_items(20) {
    match step {
      :keys(pick) => parser.push(edits[pick % edits.size])
      :undo => parser.push(undo)
      :redo => parser.push(redo)
      :new_text(pick) => {
        (shown, text) = (copy buffer.page.text, copy texts[pick % texts.size])
        (before, undone) = history(buffer)
        buffer.replace_text(text)
        added: List<Text> = if undone > 0 { [shown, text] } else { [text] }
        expect history(buffer) == if text == shown { (before, undone) } else { (before + added, 0) }
      }
    }

    while parser.next() is some(event) { _ = buffer.handle(event) }
  }
}

test "redoing everything is a step before a new text, even if it ends where it began" {
  text = each("", "\u{301}b")
  var buffer = after_keys(text, "{keys.pasted("\n")}{keys.backspace}{undo}{undo}")
  buffer.replace_text("new")
  expect buffer.walk('z') == [text, text, "\n{text}", text]
}

test "undoing a new text puts the cursor back, even if there was something to redo" {
  var buffer = after_keys("abc", "x{undo}{right}{right}")
  buffer.replace_text("")
  _ = buffer.handle(:key(:char('z'), :ctrl))
  expect buffer.marked() == "ab|c"
}
