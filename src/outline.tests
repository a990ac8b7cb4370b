test "an example or a rule in a quotation gets a warning, and other code doesn't" {
  found = read("> ```valid a\n> y\n> ```\n\n> ```abnf\n> b = c\n> ```\n\n> ```json\n> 1\n> ```\n")
  expect found.problems.map(problem => (problem.place.line, problem.severity))
    == [(0, :warning), (4, :warning)]
  expect found.entries.is_empty() and found.book.rules.is_empty()
}

// How a container starts, and how its later lines do.
const containers: List<(Text, Text)> = [
  ("> ", "> "),
  (">", ">"),
  ("- ", "  "),
  ("1. ", "   "),
  (" ", " "),
]

test "however it's nested, a block of rules or an example is either read or has a warning" (
  picks: List<u8>,
) {
  kind = each("abnf", "valid BIT", "Invalid BIT")
  nesting = picks.first_items(4).map(pick => containers[pick % containers.size])
  (first, later) = (nesting.map(pair => pair.0).join(""), nesting.map(pair => pair.1).join(""))
  found = read("{first}```{kind}\n{later}a = BIT\n{later}```\n")

  is_quoted = first.has('>')
  expect found.entries.size + found.book.rules.size == if is_quoted { 0 } else { 1 }
  expect found.problems.map(problem => (problem.place.line, problem.severity))
    == if is_quoted { [(0, :warning)] } else { [] }
}

test "an example whose label is misspelled or out of place has a warning" {
  start = each("vaild", "valid:", "http valid", "http Invalid")
  found = read("```{start} {each("a", "BIT")}\n1\n```\n```abnf\na = BIT\n```\n```c main.c\n```\n")
  expect found.problems.map(problem => (problem.place.line, problem.severity)) == [(0, :warning)]
}

test "an undefined name has its warning at the definition that uses it" {
  problems = read("```abnf\na = BIT\n\na =/ typo\nelsewhere =/ slip\n```").problems
  expect problems.map(problem => (problem.place.line, problem.message)) == [
    (3, "`a` uses `typo`, which isn't defined."),
    (4, "`elsewhere` uses `slip`, which isn't defined."),
  ]
}
