import ./drafts { fenced }
import ./model

test "an example or a rule in a quotation gets a warning, and other code doesn't" {
  found = read("> ```valid a\n> y\n> ```\n\n> ```abnf\n> b = c\n> ```\n\n> ```json\n> 1\n> ```\n")
  expect found.problems.map(problem => (problem.place.line, problem.severity))
    == [(0, :warning), (4, :warning)]
  expect found.entries.is_empty() and found.book.rules.is_empty()
}

// How a container starts, and how its later lines do.
const containers: List<(Text, Text)> = [
  ("> ", "> "),
  (">", ">"),
  ("- ", "  "),
  ("1. ", "   "),
  (" ", " "),
]

test "however it's nested, a block of rules or an example is either read or has a warning" (
  picks: List<u8>,
) {
  kind = each("abnf", "valid BIT", "Invalid BIT")
  nesting = picks.first_items(4).map(pick => containers[pick % containers.size])
  (first, later) = (nesting.map(pair => pair.0).join(""), nesting.map(pair => pair.1).join(""))
  found = read("{first}```{kind}\n{later}a = BIT\n{later}```\n")

  is_quoted = first.has('>')
  expect found.entries.size + found.book.rules.size == if is_quoted { 0 } else { 1 }
  expect found.problems.map(problem => (problem.place.line, problem.severity))
    == if is_quoted { [(0, :warning)] } else { [] }
}

test "an example whose label is misspelled or out of place has a warning" {
  start = each("vaild", "valid:", "http valid", "http Invalid")
  found = read("```{start} {each("a", "BIT")}\n1\n```\n```abnf\na = BIT\n```\n```c main.c\n```\n")
  expect found.problems.map(problem => (problem.place.line, problem.severity)) == [(0, :warning)]
}

test "an undefined name has its warning at the definition that uses it" {
  problems = read("```abnf\na = BIT\n\na =/ typo\nelsewhere =/ slip\n```").problems
  expect problems.map(problem => (problem.place.line, problem.message)) == [
    (3, "`a` uses `typo`, which isn't defined."),
    (4, "`elsewhere` uses `slip`, which isn't defined."),
  ]
}

// Returns the line and the name in each warning that nothing can match a rule.
fn endless_in(rules: Str) -> List<(Size, Text)> {
  read(fenced("abnf", rules)).problems.filter_map(problem => {
    name = (try problem.message.strip_prefix("Nothing can match `")).cut('`').0
    expect problem.severity is :warning
    (problem.place.line, copy name)
  })
}

test "a rule that can't avoid a recursion with no way out has a warning" {
  rules = "a = \"x\" b\nb = \"y\" a\ntop = \"go\" a\nfine = \"z\" [a] / a"
  expect endless_in(rules) == [(1, "a"), (2, "b"), (3, "top")]
  expect read(fenced("abnf", rules)).problems.size == 3
}

test "an undefined name, prose and a repetition that may be empty are ways out" {
  rules = """
    p = "(" p ")" / other
    q = "(" q ")" / <any text>
    r = *r
    s = 1*s
    """
  expect read(fenced("abnf", rules)).problems.map(problem => problem.message) == [
    "`p` uses `other`, which isn't defined.",
    "Nothing can match `s`, since it needs a recursion with no way out.",
  ]
}

test "a name that's conflicting, unreadable or only added to is taken to finish" {
  rules = each("a = a\na = a a", "a = a\na =/ (", "a =/ a", "DIGIT =/ DIGIT\na = DIGIT")
  expect endless_in("{rules}\nb = a") == []
}

test "an endless rule has one warning, at the first of its definitions" {
  expect endless_in("b = BIT\nA =/ a b\na = b a\na = b a\na =/ 2a") == [(2, "A")]
}

test "just the rules that a plain model can't finish have the warning" (rules: model.Rules) {
  expect endless_in(model.write_rules(rules)).map(((_, name)) => name)
    == model.Name.all.filter(name => not model.can_finish(rules, name)).map(name => copy name.name)
}

test "sources in a quotation get a warning, since they don't count" {
  found = read("> ```sources\n> [A]\n> ```\n")
  expect found.problems.map(problem => (problem.place.line, problem.severity)) == [(0, :warning)]
}
