fn example(label: Str, body: Str) -> Example {
  Example.of(draft.blocks("```{label}\n{body}```")[0]) else panic("it isn't an example")
}

fn message(options: Str, body: Str) -> List<u32> {
  example("valid a {options}", body).question().message
}

test "a label names a rule" {
  expect example("Invalid date", "").label == :invalid
  expect example("valid full-date", "").question().rule == "full-date"
  expect example(each("valid", "valid a,b"), "").question() fails Problem { .. }
  expect example("valid a clrf", "").question() fails Problem { .. }
  expect Example.of(draft.blocks("```json\n```")[0]) is none
}

test "line endings" {
  expect message("", "") == [] and message("", "a \nb\n") == [97, 32, 10, 98]
  expect message("", "a\n\n") == [97, 10]
  expect message("crlf", "a\n\n") == [97, 13, 10, 13, 10]
}

test "escapes and bytes" {
  expect message("", "\\né\n") == [92, 110, 233]
  expect message("bytes", "é\n") == [0xc3, 0xa9]
  expect message("escaped bytes", `\r\n\t\\\xfF` + "\n") == [13, 10, 9, 92, 255]
  expect message("escaped", each("a\\\n", "a\\q\n", "a\\x4\n", "a\\x4é\n")) fails Problem {
    place: Place { line: 1, offset: 1 },
    ..,
  }
}

test "each symbol has a place in the draft" {
  found = example("valid a escaped crlf", "é\\tx\ny\n")
  places =
    List.filled_by(9, index => found.place_of(index)).map(place => (place.line, place.offset))
  expect places == [(1, 0), (1, 2), (1, 4), (1, 5), (1, 5), (2, 0), (2, 1), (2, 1), (2, 1)]
}
