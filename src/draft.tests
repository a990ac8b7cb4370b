// Returns each block's kind, its first and last lines, and its text.
fn outline(text: Str) -> List<(Text, Size, Size, Text)> {
  blocks(text).map(block => {
    (
      block.kind(),
      block.first_line,
      block.last_line(),
      block.lines.map(line => line.text).join("|"),
    )
  })
}

test "blocks are found among the prose" {
  expect outline("One\n```ABNF\na\n\nb\n```\nTwo\n~~~ valid a\n~~~")
    == [("abnf", 1, 5, "a||b"), ("valid", 7, 8, "")]
  expect outline("```abnf\r\na\r\n```\r\n") == [("abnf", 0, 2, "a")]
  expect outline("```not a fence``` but code") == []
}

test "a fence's indentation is removed from its lines" {
  expect outline("  ```abnf\n    a\n b\n  ```") == [("abnf", 0, 3, "  a|b")]
}

test "a longer or different fence quotes a block" {
  fence = each("````", "~~~")
  expect outline("{fence}\n```abnf\na\n```\n{fence}") == [("", 0, 4, "```abnf|a|```")]
}

test "an unclosed block leaves the rest of the draft alone" {
  text = "```valid a\nx\n\nProse\n```abnf\na\n```\n```abnf\nb"
  expect outline(text) == [("valid", 0, 1, "x"), ("abnf", 4, 6, "a"), ("abnf", 7, 8, "b")]
  expect blocks(text).map(block => block.problem() is none) == [false, true, false]
}
