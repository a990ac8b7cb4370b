test "an example or a rule in a quotation gets a warning, and other code doesn't" {
  found = read("> ```valid a\n> y\n> ```\n\n> ```abnf\n> b = c\n> ```\n\n> ```json\n> 1\n> ```\n")
  expect found.problems.map(problem => (problem.place.line, problem.severity))
    == [(0, :warning), (4, :warning)]
  expect found.entries.is_empty() and found.book.rules.is_empty()
}
