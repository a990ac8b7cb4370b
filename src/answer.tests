import ./drafts { grammar_of_all, symbols }
import ./library { Key }

fn ask(rules: Str, rule: Str, message: Str) -> Answer { ask_among([rules], rule, message) }

fn ask_among(documents: [Str], rule: Str, message: Str) -> Answer {
  question = Question { rule, key: Key.own(rule), message: symbols(message) }
  find(grammar_of_all(documents), question, 1_000_000).0
}

test "an undefined rule counts however far away it is, and even if the message avoids it" {
  rules = "a = \"x\" / b\nb = *(a [c])\nc = a Missing"
  expect ask(rules, "a", each("x", "no match")) == :relies_on([:undefined("Missing")])
  expect ask(rules, "Other", "x") == :relies_on([:undefined("Other")])
}

test "a gap elsewhere in the grammar doesn't count" {
  rules = "a = \"x\" [a]\nb = a missing\nc = ("
  expect ask(rules, "A", "xx") == :matches and ask(rules, "a", "y") is :stops(_)
  expect ask(rules, "HEXDIG", "f") == :matches
}

test "a long chain of rules is followed" {
  rules = List.filled_by(20_000, number => "r{number} = r{number + 1}").join("\n")
  expect ask(rules, "r0", "") == :relies_on([:undefined("r20000")])
  expect ask("{rules}\nr20000 = DIGIT", "r0", "7") == :matches
}

test "a cited rule goes by its own document's names and core rules" {
  documents = [
    "a = <A, see [1]> b\nb = \"m\"\nDIGIT = \"x\"\nc = <digit, see [1]> <ALPHA, see [1]>",
    "a = b DIGIT\nb = \"s\"\nALPHA =/ \"_\"",
  ]

  expect ask_among(documents, "a", "s7m") == :matches
    and ask_among(documents, "c", "7_") == :matches
  expect ask_among(documents, "a", each("m7m", "sxm", "s7s")) is :stops(_)
  expect ask_among(documents, "ALPHA", "_") is :stops(_)
}

test "a name is never looked for in another document" {
  documents = ["a = <a, see [1]>\nmine = \"x\"\nb = theirs", "a = mine\ntheirs = \"x\""]
  expect ask_among(documents, "a", "x") == :relies_on([:undefined("mine [1]")])
  expect ask_among(documents, each("b", "theirs"), "x") == :relies_on([:undefined("theirs")])
}

test "a citation whose label isn't listed is prose" {
  expect ask("a = <BIT, see [9], 1>", "a", "1") == :relies_on([:prose_in_draft("BIT, see [9], 1")])
}
