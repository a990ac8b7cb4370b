import ./drafts { grammar_of }

// Returns the nodes for the alternatives of a rule.
fn options(grammar: Grammar, key: Str) -> List<Node> {
  :choice(ids) = grammar.nodes[grammar.roots[Key.own(key)]] else panic("it isn't a choice")
  ids.map(id => grammar.nodes[id])
}

const digit: Node = :symbol(Symbol { low: 0x30, high: 0x39, case: :exact_case })

test "a name refers to its rule's node, whatever its case" {
  grammar = grammar_of("a = B A\nb = a")
  expect options(grammar, "a")
    == [:sequence([grammar.roots[Key.own("b")], grammar.roots[Key.own("a")]])]
}

test "a core rule can be used, extended or replaced" {
  expect options(grammar_of("a = digit"), "a") == [digit]
  expect options(grammar_of(""), "digit") == [digit]
  expect options(grammar_of(`DIGIT =/ "x"`), "digit") == [digit, character('x', :any_case)]
  expect options(grammar_of(`digit = "x"`), "digit") == [character('x', :any_case)]
}

test "what has no meaning is a gap" {
  grammar = grammar_of("a = b\na =/ <words>\nc =/ a\nd = (\ne = a\ne = c")
  expect options(grammar, "a") == [:gap(:undefined("b")), :gap(:prose_in_draft("words"))]
  expect ["c", "d", "e"].map(key => grammar.nodes[grammar.roots[Key.own(key)]])
    == [:gap(:incomplete("c")), :gap(:broken_in_draft("d")), :gap(:broken_in_draft("e"))]
}
