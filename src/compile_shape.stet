// How the nodes mirror the rules that they're compiled from.
part of compile

// Whether each of the draft's rules and each core rule has a node that mirrors it.
pub spec fn is_compiled(book: Rulebook, grammar: Grammar) -> Bool {
  is_ready(book, grammar)
    and are_rules(book, grammar)
    and every key, _ in core_rules.all { grammar.roots.has(key) }
}

spec fn are_rules(book: Rulebook, grammar: Grammar) -> Bool {
  every key, id in grammar.roots {
    grammar.nodes.get(id) is some(node) and is_rule(book, grammar, node, key)
  }
}

// Whether the node is a choice among just the name's alternatives, or a gap if it has no meaning.
spec fn is_rule(book: Rulebook, grammar: Grammar, node: Node, key: Str) -> Bool {
  if not written.is_defined(book, key) { return node is :gap(_) }
  node is :choice(ids)
    and (every id in ids {
      any option: Expression {
        written.is_option(book, key, option) and stands_for(book, grammar, id, option)
      }
    })
    and every option: Expression {
      if written.is_option(book, key, option) {
        any id in ids { stands_for(book, grammar, id, option) }
      }
    }
}

// The first nodes are the rules' own, and are filled in later. So only a name may stand for one.
spec fn stands_for(book: Rulebook, grammar: Grammar, id: Id, expression: Expression) -> Bool {
  decreases (if abnf.has_name(expression) { 1 } else { 0 }, abnf.weight(expression))

  if expression is :name(name) {
    key = abnf.key(name)
    if grammar.roots.get(key) == id { return true }
    if book.rules.has(key) { return false }
    if core_rules.all.get(key) is some(core) {
      return stands_for(book, grammar, id, core.expression)
    }
  }

  node = grammar.nodes.get(id) else return false
  id >= book.rules.size and match expression {
    :name(_) | :prose(_) => node is :gap(_)
    :literal(text, case) => if node is :sequence(ids) {
      are_characters(grammar.nodes, book.rules.size, ids, text, case)
    } else {
      text.size == 1 and node == character(text[0], case)
    }
    :range(low, high) => node == :symbol(Symbol { low, high, case: :exact_case })
    :sequence(parts) => node is :sequence(ids)
      and ids.size == parts.size
      and every index, part in parts { stands_for(book, grammar, ids[index], part) }
    :choice(options) => node is :choice(ids)
      and ids.size == options.size
      and every index, option in options { stands_for(book, grammar, ids[index], option) }
    :repeat(part, times) => node is :repeat(repeated, same)
      and same == times
      and stands_for(book, grammar, repeated, part)
  }
}

spec fn stand_for(book: Rulebook, grammar: Grammar, ids: [Id], parts: [Expression]) -> Bool {
  ids.size == parts.size
    and every index, part in parts { stands_for(book, grammar, ids[index], part) }
}

spec fn are_characters(nodes: [Node], least_id: Int, ids: [Id], text: [u8], case: Case) -> Bool {
  ids.size == text.size and every index, id in ids {
    id >= least_id and nodes.get(id) == character(text[index], case)
  }
}

// Whether each name has a different one of the first `count` nodes.
spec fn are_numbered(roots: Map<Text, Id>, count: Int) -> Bool {
  every key, id in roots {
    id < count and every other, other_id in roots { other == key or other_id != id }
  }
}

// Whether every rule of the draft has a node, so that others can refer to it.
spec fn is_ready(book: Rulebook, grammar: Grammar) -> Bool {
  book.rules.size <= grammar.nodes.size and every key, _ in book.rules { grammar.roots.has(key) }
}

spec fn grows(before: Grammar, after: Grammar) -> Bool {
  identical(before.roots, after.roots) and before.nodes.is_prefix_of(after.nodes)
}

// Whether `after` has all that `before` has, apart from what's in the rules' own nodes.
spec fn keeps(book: Rulebook, before: Grammar, after: Grammar) -> Bool {
  (every key, id in before.roots { after.roots.get(key) == id })
    and every id in book.rules.size..before.nodes.size { after.nodes.get(id) == before.nodes[id] }
}

proof fn rules_stay(book: Rulebook, before: Grammar, after: Grammar) {
  require keeps(book, before, after)
  claim every id: Id, expression: Expression {
    if stands_for(book, before, id, expression) { stands_for(book, after, id, expression) }
  } by {
    expression_stays(book, before, after, id, expression)
  }

  claim every node: Node, key: Text {
    if is_rule(book, before, node, key) { is_rule(book, after, node, key) }
  }
}

proof fn expression_stays(
  book: Rulebook,
  before: Grammar,
  after: Grammar,
  id: Id,
  expression: Expression,
) {
  require keeps(book, before, after), stands_for(book, before, id, expression)
  claim stands_for(book, after, id, expression)
  decreases (if abnf.has_name(expression) { 1 } else { 0 }, abnf.weight(expression))

  match expression {
    :name(name) => if before.roots.get(abnf.key(name)) != id
        and core_rules.all.get(abnf.key(name)) is some(core) {
      expression_stays(book, before, after, id, core.expression)
    }
    :sequence(parts) | :choice(parts) => if before.nodes[id] is :sequence(ids) | :choice(ids) {
      prove every index, part in parts { stands_for(book, after, ids[index], part) } by {
        expression_stays(book, before, after, ids[index], part)
      }
    }
    :repeat(part, _) => if before.nodes[id] is :repeat(repeated, _) {
      expression_stays(book, before, after, repeated, part)
    }
    else => {}
  }
}
