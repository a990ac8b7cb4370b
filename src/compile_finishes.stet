// The proof that a rule's node can finish just if the written rule can.
part of compile

pub proof fn finishes_as_written(book: Rulebook, grammar: Grammar, name: Text) {
  require is_compiled(book, grammar)
  claim if grammar.roots.get(abnf.key(name)) is some(root) {
    written.can_finish(book, name) == meaning.can_finish(grammar.nodes, root)
  }

  root = grammar.roots.get(abnf.key(name)) else return
  prove every depth: meaning.Depth {
    if meaning.finishes_within(grammar.nodes, root, depth.levels) { written.can_finish(book, name) }
  } by {
    spec deeper = written.Depth { levels: depth.levels + 1 }
    written_finishes(book, grammar, root, :name(name), depth.levels, deeper.levels)
  }

  prove every depth: written.Depth {
    if written.finishes_within(book, :name(name), depth.levels) {
      meaning.can_finish(grammar.nodes, root)
    }
  } by {
    spec deeper = meaning.Depth { levels: depth.levels + 1 }
    node_finishes(book, grammar, root, :name(name), depth.levels, deeper.levels)
  }
}

// The name of a core rule takes a level that its copy doesn't.
proof fn written_finishes(
  book: Rulebook,
  grammar: Grammar,
  id: Id,
  expression: Expression,
  depth: Int,
  limit: Int,
) {
  require is_compiled(book, grammar), stands_for(book, grammar, id, expression)
  require meaning.finishes_within(grammar.nodes, id, depth)
  require limit >= depth + if abnf.has_name(expression) { 1 } else { 0 }
  claim written.finishes_within(book, expression, limit)
  decreases limit

  if copied_rule(grammar, id, expression) is some(core) {
    written_finishes(book, grammar, id, core, depth, limit - 1)
    return
  }

  prove every part: Id, each: Expression {
    if written.refers_to(book, expression, each)
        and stands_for(book, grammar, part, each)
        and meaning.finishes_within(grammar.nodes, part, depth - 1) {
      written.finishes_within(book, each, limit - 1)
    }
  } by {
    written_finishes(book, grammar, part, each, depth - 1, limit - 1)
  }
}

// The characters of a string take a level of nodes.
proof fn node_finishes(
  book: Rulebook,
  grammar: Grammar,
  id: Id,
  expression: Expression,
  depth: Int,
  limit: Int,
) {
  require is_compiled(book, grammar), stands_for(book, grammar, id, expression)
  require written.finishes_within(book, expression, depth), limit > depth
  claim meaning.finishes_within(grammar.nodes, id, limit)
  decreases depth

  if copied_rule(grammar, id, expression) is some(core) {
    node_finishes(book, grammar, id, core, depth - 1, limit)
    return
  }

  prove every part: Id, each: Expression {
    if stands_for(book, grammar, part, each) and written.finishes_within(book, each, depth - 1) {
      meaning.finishes_within(grammar.nodes, part, limit - 1)
    }
  } by {
    node_finishes(book, grammar, part, each, depth - 1, limit - 1)
  }
}
