// How the nodes mirror the rules that they're compiled from.
part of compile

// Whether each document's rules and core rules each have a node that mirrors it.
pub spec fn is_compiled(library: Library, grammar: Grammar) -> Bool {
  is_ready(library, grammar) and are_rules(library, grammar)
}

spec fn has_root(library: Library, key: Key) -> Bool {
  key.scope < library.scopes.size
    and (written.rule_of(library, key) is not none or core_rules.all.has(key.name))
}

spec fn are_rules(library: Library, grammar: Grammar) -> Bool {
  every key, id in grammar.roots {
    grammar.nodes.get(id) is some(node) and is_rule(library, grammar, node, key)
  }
}

// Whether the node is a choice among just the name's alternatives, or a gap if it has no meaning.
spec fn is_rule(library: Library, grammar: Grammar, node: Node, key: Key) -> Bool {
  if not written.is_defined(library, key) { return node is :gap(_) }
  node is :choice(ids)
    and (every id in ids {
      any option: Expression {
        written.is_option(library, key, option)
          and stands_for(library, grammar, key.scope, id, option)
      }
    })
    and every option: Expression {
      if written.is_option(library, key, option) {
        any id in ids { stands_for(library, grammar, key.scope, id, option) }
      }
    }
}

// The first nodes are the rules' own, and are filled in later. So only a name or a citation may
// stand for one.
spec fn stands_for(
  library: Library,
  grammar: Grammar,
  scope: ScopeId,
  id: Id,
  expression: Expression,
) -> Bool {
  decreases (if abnf.has_name(expression) { 1 } else { 0 }, abnf.weight(expression))

  if written.key_of(library, scope, expression) is some(key) {
    if grammar.roots.get(key) == id { return true }
    if written.rule_of(library, key) is not none { return false }
    if core_rules.all.get(key.name) is some(core) {
      return stands_for(library, grammar, key.scope, id, core.expression)
    }
  }

  node = grammar.nodes.get(id) else return false
  id >= grammar.roots.size and match expression {
    :name(_) | :citation(_) | :prose(_) => node is :gap(_)
    :literal(text, case) => if node is :sequence(ids) {
      are_characters(grammar.nodes, grammar.roots.size, ids, text, case)
    } else {
      text.size == 1 and node == character(text[0], case)
    }
    :range(low, high) => node == :symbol(Symbol { low, high, case: :exact_case })
    :sequence(parts) => node is :sequence(ids)
      and ids.size == parts.size
      and every index, part in parts { stands_for(library, grammar, scope, ids[index], part) }
    :choice(options) => node is :choice(ids)
      and ids.size == options.size
      and every index, option in options { stands_for(library, grammar, scope, ids[index], option) }
    :repeat(part, times) => node is :repeat(repeated, same)
      and same == times
      and stands_for(library, grammar, scope, repeated, part)
  }
}

spec fn stand_for(
  library: Library,
  grammar: Grammar,
  scope: ScopeId,
  ids: [Id],
  parts: [Expression],
) -> Bool {
  ids.size == parts.size
    and every index, part in parts { stands_for(library, grammar, scope, ids[index], part) }
}

spec fn are_characters(nodes: [Node], least_id: Int, ids: [Id], text: [u8], case: Case) -> Bool {
  ids.size == text.size and every index, id in ids {
    id >= least_id and nodes.get(id) == character(text[index], case)
  }
}

// Whether each name has a different one of the first `count` nodes.
spec fn are_numbered(roots: Map<Key, Id>, count: Int) -> Bool {
  every key, id in roots {
    id < count and every other, other_id in roots { other == key or other_id != id }
  }
}

// Whether every rule has a node, so that others can refer to it.
spec fn is_ready(library: Library, grammar: Grammar) -> Bool {
  grammar.roots.size <= grammar.nodes.size
    and every key: Key { grammar.roots.has(key) == has_root(library, key) }
}

spec fn grows(before: Grammar, after: Grammar) -> Bool {
  identical(before.roots, after.roots) and before.nodes.is_prefix_of(after.nodes)
}

// Whether `after` has all that `before` has, apart from what's in the rules' own nodes.
spec fn keeps(before: Grammar, after: Grammar) -> Bool {
  identical(before.roots, after.roots)
    and every id in before.roots.size..before.nodes.size { after.nodes.get(id) == before.nodes[id] }
}

proof fn rules_stay(library: Library, before: Grammar, after: Grammar) {
  require keeps(before, after)
  claim every scope: ScopeId, id: Id, expression: Expression {
    if stands_for(library, before, scope, id, expression) {
      stands_for(library, after, scope, id, expression)
    }
  } by {
    expression_stays(library, before, after, scope, id, expression)
  }

  claim every node: Node, key: Key {
    if is_rule(library, before, node, key) { is_rule(library, after, node, key) }
  }
}

proof fn expression_stays(
  library: Library,
  before: Grammar,
  after: Grammar,
  scope: ScopeId,
  id: Id,
  expression: Expression,
) {
  require keeps(before, after), stands_for(library, before, scope, id, expression)
  claim stands_for(library, after, scope, id, expression)
  decreases (if abnf.has_name(expression) { 1 } else { 0 }, abnf.weight(expression))

  match expression {
    :name(_) | :citation(_) => if written.key_of(library, scope, expression) is some(key)
        and before.roots.get(key) != id
        and core_rules.all.get(key.name) is some(core) {
      expression_stays(library, before, after, key.scope, id, core.expression)
    }
    :sequence(parts) | :choice(parts) => if before.nodes[id] is :sequence(ids) | :choice(ids) {
      prove every index, part in parts { stands_for(library, after, scope, ids[index], part) } by {
        expression_stays(library, before, after, scope, ids[index], part)
      }
    }
    :repeat(part, _) => if before.nodes[id] is :repeat(repeated, _) {
      expression_stays(library, before, after, scope, repeated, part)
    }
    else => {}
  }
}
