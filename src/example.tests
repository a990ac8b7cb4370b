fn example(label: Str, body: Str) -> Example {
  Example.of(draft.read("```{label}\n{body}```").blocks[0]) else panic("it isn't an example")
}

fn message(options: Str, body: Str) -> List<u32> {
  example("valid a {options}", body).question().message
}

test "a label names a rule" {
  expect example("Invalid date", "").label == :invalid
  expect example("valid full-date", "").question().rule == "full-date"
  expect example(each("valid", "valid a,b"), "").question() fails Problem { .. }
  expect example("valid a clrf", "").question() fails Problem { .. }
  expect Example.of(draft.read("```json\n```").blocks[0]) is none
}

test "line endings" {
  expect message("", "") == [] and message("", "a \nb\n") == [97, 32, 10, 98]
  expect message("", "a\n\n") == [97, 10]
  expect message("crlf", "a\n\n") == [97, 13, 10, 13, 10]
}

test "escapes and bytes" {
  expect message("", "\\né\n") == [92, 110, 233]
  expect message("bytes", "é\n") == [0xc3, 0xa9]
  expect message("escaped bytes", `\r\n\t\\\xfF` + "\n") == [13, 10, 9, 92, 255]
  expect message("escaped", each("a\\\n", "a\\q\n", "a\\x4\n", "a\\x4é\n")) fails Problem {
    place: Place { line: 1, offset: 1 },
    ..,
  }
}

test "each symbol has a place in the draft" {
  found = example("valid a escaped crlf", "é\\tx\ny\n")
  places =
    List.filled_by(9, index => found.place_of(index)).map(place => (place.line, place.offset))
  expect places == [(1, 0), (1, 2), (1, 4), (1, 5), (1, 5), (2, 0), (2, 1), (2, 1), (2, 1)]
}

// Each piece as it's written, its characters, and its bytes.
const pieces: List<(Text, List<u32>, List<u32>)> = [
  ("a", [0x61], [0x61]),
  (" ", [0x20], [0x20]),
  ("\t", [0x09], [0x09]),
  ("\0", [0], [0]),
  ("é", [0xe9], [0xc3, 0xa9]),
  ("😀", [0x1f600], [0xf0, 0x9f, 0x98, 0x80]),
  ("\\n", [0x5c, 0x6e], [0x5c, 0x6e]),
]

test "the message is the whole of the block, and each symbol is found where it's written" (
  lines: List<List<u8>>,
  options: Set<Option>,
  is_indented: Bool,
) {
  indent = if is_indented { "  " } else { "" }
  var body = "", expected = List<(u32, Place)>()
  for number, picks in lines.first_items(5) {
    var text = copy indent
    for pick in picks.first_items(8) {
      (written, characters, bytes) = pieces[pick % pieces.size]
      place = Place { line: number + 1, offset: text.size }
      text.add(written)
      if written != "\\n" {
        for code in if options.has(:bytes) { bytes } else { characters } {
          expected.push((code, place))
        }
      } else if options.has(:escaped) {
        expected.push((0x0a, place))
      } else {
        expected.append([(0x5c, place), (0x6e, place.moved_by(1))])
      }
    }

    end = Place { line: number + 1, offset: text.size }
    if options.has(:crlf) { expected.push((0x0d, end)) }
    expected.push((0x0a, end))
    body.add("{text}\n")
  }

  if not options.has(:crlf) { _ = expected.pop() }
  words = options.map(option => option.name).join(" ")
  found = Example.of(draft.read("{indent}```valid a {words}\n{body}{indent}```").blocks[0])
    else panic("it isn't an example")
  message = found.question().message
  expect List.filled_by(message.size, index => (message[index], found.place_of(index))) == expected
}

test "an example with no closing fence isn't checked" {
  found = Example.of(draft.read("```valid a\nx").blocks[0]) else panic("it isn't an example")
  expect found.question() fails Problem { .. }
}
