import ./drafts { grammar_of, symbols }
import ./library { Key }
import ./model

fn run(rules: Str, message: Str, max_steps: Size = 10_000_000) -> Outcome {
  grammar = grammar_of(rules)
  recognize(grammar.nodes, grammar.roots[Key.own("a")], symbols(message), max_steps).0
}

fn matches(rules: Str, message: Str) -> Bool {
  outcome = run(rules, message)
  expect outcome is not :out_of_steps
  outcome is :matched
}

test "only the whole message matches" {
  expect matches(`a = "ab"`, "aB") and not matches(`a = %s"ab"`, "aB")
  expect run(`a = "ab"`, "abc") is :stopped(Stop { at: 2, could_end: true, expected: [] })
  expect run(`a = "ab"`, "a") is :stopped(Stop { at: 1, could_end: false, expected: [_] })
  expect run(`a = "ab"`, "cab") is :stopped(Stop { at: 0, could_end: false, expected: [_] })
  expect not matches(`a = "(" a ")" / "x"`, each("(x", "x)", "((x)"))
}

test "a repetition gives back what the rest needs" {
  expect matches(`a = *ALPHA "x" 2*3DIGIT DIGIT`, "axx123")
  expect not matches(`a = 2*3DIGIT`, each("1", "1234"))
}

test "every kind of recursion ends with an answer" {
  rules = each(
    `a = a "x" / "x"`,
    `a = "x" a / "x"`,
    `a = a a / "x" / ""`,
    `a = a / "x" [a]`,
    `a = [a] a "x" / ""`,
    `a = *(*a / "x")`,
    `a = *4000000000["x"]`,
    "a = b\nb = c / a\nc = b \"x\" / \"\"",
  )
  expect matches(rules, "x".repeat(40)) and not matches(rules, "x".repeat(40) + "y")
  expect not matches(each("a = a", `a = "x" a`, `a = a "x"`), each("", "x", "xx"))
}

test "it gives up when it runs out of steps" {
  expect run(`a = a a / "x"`, "x".repeat(5000), max_steps: 100_000) is :out_of_steps
  expect run(`a = 4000000000["x"]`, "", max_steps: 100_000) is :out_of_steps
}

test "it agrees with a plain model on every short text" (rules: model.Rules) {
  grammar = grammar_of(model.write_rules(rules))
  expected = model.short_matches(rules, :r0)
  starts = Set.of(model.Name.all.flat_map(name => model.short_starts(rules, name).keys()))
  for text in model.short_texts() {
    (outcome, _) = recognize(grammar.nodes, grammar.roots[Key.own("r0")], symbols(text), 10_000_000)
    expect outcome is not :out_of_steps and (outcome is :matched) == expected.has(text)

    // It never stops before a text that could still match, and it names each way to go on.
    if outcome is :stopped(stop) {
      start = text[..stop.at]
      expect stop.could_end == expected.has(start)
      for other in expected {
        if other.size == stop.at or not other.starts_with(start) { continue }
        expect other[stop.at] != text.get(stop.at)
        expect stop.expected.any(each => {
          grammar.nodes[each.symbol] is :symbol(symbol) and symbol.accepts(other[stop.at])
        })
      }

      // Nor does it go on after the last reading has ended, or name a letter that none takes.
      expect start.is_empty() or starts.has(start)
      expect stop.at == text.size or not starts.has(text[..=stop.at])
      if start.size == model.longest { continue }
      for letter in model.Letter.all {
        expect starts.has(start + letter.text) == stop.expected.any(each => {
          grammar.nodes[each.symbol] is :symbol(symbol) and symbol.accepts(letter.text[0])
        })
      }
    }
  }
}
