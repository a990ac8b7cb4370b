// The proof that a rule's node can finish just if the written rule can, and that no message matches
// a rule that can't.
part of compile

pub proof fn finishes_as_written(library: Library, grammar: Grammar, scope: ScopeId, name: Text) {
  require is_compiled(library, grammar), scope < library.scopes.size
  claim if grammar.roots.get(Key(scope, name)) is some(root) {
    written.can_finish(library, scope, name) == meaning.can_finish(grammar.nodes, root)
  }

  root = grammar.roots.get(Key(scope, name)) else return
  prove every depth: meaning.Depth {
    if meaning.finishes_within(grammar.nodes, root, depth.levels) {
      written.can_finish(library, scope, name)
    }
  } by {
    spec deeper = written.Depth { levels: depth.levels + 1 }
    written_finishes(library, grammar, scope, root, :name(name), depth.levels, deeper.levels)
  }

  prove every depth: written.Depth {
    if written.finishes_within(library, scope, :name(name), depth.levels) {
      meaning.can_finish(grammar.nodes, root)
    }
  } by {
    spec deeper = meaning.Depth { levels: depth.levels + 1 }
    node_finishes(library, grammar, scope, root, :name(name), depth.levels, deeper.levels)
  }
}

// The name of a core rule takes a level that its copy doesn't.
proof fn written_finishes(
  library: Library,
  grammar: Grammar,
  scope: ScopeId,
  id: Id,
  expression: Expression,
  depth: Int,
  limit: Int,
) {
  require is_compiled(library, grammar), stands_for(library, grammar, scope, id, expression)
  require meaning.finishes_within(grammar.nodes, id, depth)
  require limit >= depth + if abnf.has_name(expression) { 1 } else { 0 }
  claim written.finishes_within(library, scope, expression, limit)
  decreases limit

  inner = written.inner_scope(library, scope, expression)
  if copied_rule(library, grammar, scope, id, expression) is some(core) {
    written_finishes(library, grammar, inner, id, core, depth, limit - 1)
    return
  }

  prove every part: Id, each: Expression {
    if written.refers_to(library, scope, expression, each)
        and stands_for(library, grammar, inner, part, each)
        and meaning.finishes_within(grammar.nodes, part, depth - 1) {
      written.finishes_within(library, inner, each, limit - 1)
    }
  } by {
    written_finishes(library, grammar, inner, part, each, depth - 1, limit - 1)
  }

  if written.key_of(library, scope, expression) is some(key) and written.is_defined(library, key) {
    prove grammar.roots.get(key) == id and is_rule(library, grammar, grammar.nodes[id], key)
    prove any option: Expression {
      written.is_option(library, key, option)
        and written.finishes_within(library, key.scope, option, limit - 1)
    }
  }
}

// The characters of a string take a level of nodes.
proof fn node_finishes(
  library: Library,
  grammar: Grammar,
  scope: ScopeId,
  id: Id,
  expression: Expression,
  depth: Int,
  limit: Int,
) {
  require is_compiled(library, grammar), stands_for(library, grammar, scope, id, expression)
  require written.finishes_within(library, scope, expression, depth), limit > depth
  claim meaning.finishes_within(grammar.nodes, id, limit)
  decreases depth

  inner = written.inner_scope(library, scope, expression)
  if copied_rule(library, grammar, scope, id, expression) is some(core) {
    node_finishes(library, grammar, inner, id, core, depth - 1, limit)
    return
  }

  prove every part: Id, each: Expression {
    if stands_for(library, grammar, inner, part, each)
        and written.finishes_within(library, inner, each, depth - 1) {
      meaning.finishes_within(grammar.nodes, part, limit - 1)
    }
  } by {
    node_finishes(library, grammar, inner, part, each, depth - 1, limit - 1)
  }
}

// So the warning that nothing can match a rule is never false.
pub proof fn matched_rule_finishes(library: Library, scope: ScopeId, name: Text, message: [u32]) {
  claim if written.matches(library, scope, name, message) {
    written.can_finish(library, scope, name)
  }

  prove every derivation: Derivation {
    if written.fits(library, scope, message, :name(name), derivation, 0, message.size) {
      written.can_finish(library, scope, name)
    }
  } by {
    spec depth = written.Depth { levels: derivation_size(derivation) + 1 }
    match_finishes(library, scope, message, :name(name), derivation, 0, message.size, depth.levels)
  }
}

proof fn match_finishes(
  library: Library,
  scope: ScopeId,
  message: [u32],
  expression: Expression,
  derivation: Derivation,
  from: Int,
  to: Int,
  depth: Int,
) {
  require written.fits(library, scope, message, expression, derivation, from, to)
  require depth > derivation_size(derivation)
  claim written.finishes_within(library, scope, expression, depth)
  decreases (derivation_size(derivation), 1)

  if expression is :literal(..) | :range(..) { return }
  parts_finish(library, scope, message, expression, derivation, from, to, depth - 1)
}

proof fn parts_finish(
  library: Library,
  scope: ScopeId,
  message: [u32],
  expression: Expression,
  derivation: Derivation,
  from: Int,
  to: Int,
  depth: Int,
) {
  require written.parts_fit(library, scope, message, expression, derivation, from, to)
  require depth >= derivation_size(derivation)
  claim if derivation is :then(_, part, _, _) {
    written.finishes_within(library, written.inner_scope(library, scope, expression), part, depth)
  }

  claim if expression is :sequence(parts) {
    every index, part in parts {
      index >= written.part_count(derivation)
        or written.finishes_within(
          library,
          written.inner_scope(library, scope, expression),
          part,
          depth,
        )
    }
  }

  inner = written.inner_scope(library, scope, expression)

  decreases (derivation_size(derivation), 0)

  if derivation is :then(before, part, middle, inside) {
    parts_finish(library, scope, message, expression, before, from, middle, depth)
    match_finishes(library, inner, message, part, inside, middle, to, depth)
  }
}
