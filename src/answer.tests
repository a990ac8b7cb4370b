import ./drafts { grammar_of, symbols }

fn ask(rules: Str, rule: Str, message: Str) -> Answer {
  question = Question { rule, key: rule.lower_ascii(), message: symbols(message) }
  find(grammar_of(rules), question, 1_000_000).0
}

test "an undefined rule counts however far away it is, and even if the message avoids it" {
  rules = "a = \"x\" / b\nb = *(a [c])\nc = a Missing"
  expect ask(rules, "a", each("x", "no match")) == :relies_on([:undefined("Missing")])
  expect ask(rules, "Other", "x") == :relies_on([:undefined("Other")])
}

test "a gap elsewhere in the grammar doesn't count" {
  rules = "a = \"x\" [a]\nb = a missing\nc = ("
  expect ask(rules, "A", "xx") == :matches and ask(rules, "a", "y") is :stops(_)
  expect ask(rules, "HEXDIG", "f") == :matches
}

test "a long chain of rules is followed" {
  rules = List.filled_by(20_000, number => "r{number} = r{number + 1}").join("\n")
  expect ask(rules, "r0", "") == :relies_on([:undefined("r20000")])
  expect ask("{rules}\nr20000 = DIGIT", "r0", "7") == :matches
}
