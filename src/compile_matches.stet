// The proof that a rule's node matches just what the written rule does.
part of compile

pub proof fn matches_as_written(
  library: Library,
  grammar: Grammar,
  scope: ScopeId,
  name: Text,
  message: [u32],
) {
  require is_compiled(library, grammar), scope < library.scopes.size
  claim written.matches(library, scope, name, message)
    == (grammar.roots.get(Key(scope, name)) is some(root)
      and meaning.matches(grammar.nodes, root, message))

  if grammar.roots.get(Key(scope, name)) is some(root) {
    prove every parse: Parse {
      if meaning.node_fits(grammar.nodes, message, root, parse, 0, message.size) {
        written.matches(library, scope, name, message)
      }
    } by {
      node_to_written(library, grammar, scope, message, root, :name(name), parse, 0, message.size)
    }

    prove every derivation: Derivation {
      if written.fits(library, scope, message, :name(name), derivation, 0, message.size) {
        meaning.matches(grammar.nodes, root, message)
      }
    } by {
      written_to_node(
        library,
        grammar,
        scope,
        message,
        root,
        :name(name),
        derivation,
        0,
        message.size,
      )
    }
  }
}

// A use of a core rule has no node of its own, so this is what its node stands for instead.
spec fn copied_rule(
  library: Library,
  grammar: Grammar,
  scope: ScopeId,
  id: Id,
  expression: Expression,
) -> Expression? {
  key = try written.key_of(library, scope, expression)
  if grammar.roots.get(key) == id { return none }
  (try core_rules.all.get(key.name)).expression
}

// Whether the node has a part for each of the expression's.
spec fn has_same_parts(
  library: Library,
  grammar: Grammar,
  scope: ScopeId,
  id: Id,
  expression: Expression,
) -> Bool {
  is_compiled(library, grammar)
    and stands_for(library, grammar, scope, id, expression)
    and expression is not :literal(..) | :range(..)
    and copied_rule(library, grammar, scope, id, expression) is none
}

proof fn part_is_written(
  library: Library,
  grammar: Grammar,
  scope: ScopeId,
  id: Id,
  expression: Expression,
  count: Int,
  part: Id,
) {
  require has_same_parts(library, grammar, scope, id, expression),
    meaning.may_follow(grammar.nodes, id, count, part)
  claim any each: Expression {
    written.may_follow(library, scope, expression, count, each)
      and stands_for(library, grammar, written.inner_scope(library, scope, expression), part, each)
  }
}

proof fn part_is_compiled(
  library: Library,
  grammar: Grammar,
  scope: ScopeId,
  id: Id,
  expression: Expression,
  count: Int,
  part: Expression,
) {
  require has_same_parts(library, grammar, scope, id, expression),
    written.may_follow(library, scope, expression, count, part)
  claim any each: Id {
    meaning.may_follow(grammar.nodes, id, count, each)
      and stands_for(library, grammar, written.inner_scope(library, scope, expression), each, part)
  }
}

spec fn written_covers(
  library: Library,
  scope: ScopeId,
  message: [u32],
  expression: Expression,
  count: Int,
  from: Int,
  to: Int,
) -> Bool {
  any derivation: Derivation {
    written.part_count(derivation) == count
      and written.parts_fit(library, scope, message, expression, derivation, from, to)
  }
}

spec fn node_covers(nodes: [Node], message: [u32], id: Id, count: Int, from: Int, to: Int) -> Bool {
  any parse: Parse {
    meaning.part_count(parse) == count and meaning.parts_fit(nodes, message, id, parse, from, to)
  }
}

proof fn node_to_written(
  library: Library,
  grammar: Grammar,
  scope: ScopeId,
  message: [u32],
  id: Id,
  expression: Expression,
  parse: Parse,
  from: Int,
  to: Int,
) {
  require is_compiled(library, grammar), stands_for(library, grammar, scope, id, expression)
  require meaning.node_fits(grammar.nodes, message, id, parse, from, to)
  claim written.spans(library, scope, message, expression, from, to)
  decreases (parse_size(parse), if expression is :name(_) | :citation(_) { 2 } else { 1 })

  inner = written.inner_scope(library, scope, expression)
  if copied_rule(library, grammar, scope, id, expression) is some(core) {
    node_to_written(library, grammar, inner, message, id, core, parse, from, to)
    prove every inside: Derivation {
      if written.fits(library, inner, message, core, inside, from, to) {
        written.spans(library, scope, message, expression, from, to)
      }
    } by {
      prove written.fits(
        library,
        scope,
        message,
        expression,
        :then(:no_parts, core, from, inside),
        from,
        to,
      )
    }
  } else if expression is :literal(..) | :range(..) {
    if expression is :literal(text, case) and grammar.nodes[id] is :sequence(_) {
      characters_to_text(grammar.nodes, message, id, text, case, parse, from, to)
    }
  } else {
    parts_to_written(library, grammar, scope, message, id, expression, parse, from, to)
  }
}

proof fn parts_to_written(
  library: Library,
  grammar: Grammar,
  scope: ScopeId,
  message: [u32],
  id: Id,
  expression: Expression,
  parse: Parse,
  from: Int,
  to: Int,
) {
  require has_same_parts(library, grammar, scope, id, expression)
  require meaning.parts_fit(grammar.nodes, message, id, parse, from, to)
  claim written_covers(library, scope, message, expression, meaning.part_count(parse), from, to)
  decreases (parse_size(parse), 0)

  inner = written.inner_scope(library, scope, expression)
  if parse is :then(before, part, middle, inside) {
    count = meaning.part_count(before)
    parts_to_written(library, grammar, scope, message, id, expression, before, from, middle)
    part_is_written(library, grammar, scope, id, expression, count, part)
    prove every each: Expression {
      if stands_for(library, grammar, inner, part, each) {
        written.spans(library, inner, message, each, middle, to)
      }
    } by {
      node_to_written(library, grammar, inner, message, part, each, inside, middle, to)
    }

    prove every first: Derivation, each: Expression, last: Derivation {
      if written.part_count(first) == count
          and written.parts_fit(library, scope, message, expression, first, from, middle)
          and written.may_follow(library, scope, expression, count, each)
          and written.fits(library, inner, message, each, last, middle, to) {
        written_covers(library, scope, message, expression, count + 1, from, to)
      }
    } by {
      prove written.parts_fit(
        library,
        scope,
        message,
        expression,
        :then(first, each, middle, last),
        from,
        to,
      )
    }
  } else {
    prove written.parts_fit(library, scope, message, expression, :no_parts, from, to)
  }
}

proof fn written_to_node(
  library: Library,
  grammar: Grammar,
  scope: ScopeId,
  message: [u32],
  id: Id,
  expression: Expression,
  derivation: Derivation,
  from: Int,
  to: Int,
) {
  require is_compiled(library, grammar), stands_for(library, grammar, scope, id, expression)
  require written.fits(library, scope, message, expression, derivation, from, to)
  claim meaning.spans(grammar.nodes, message, id, from, to)
  decreases (derivation_size(derivation), 1)

  inner = written.inner_scope(library, scope, expression)
  if copied_rule(library, grammar, scope, id, expression) is not none {
    if derivation is :then(_, core, _, inside) {
      written_to_node(library, grammar, inner, message, id, core, inside, from, to)
    }
  } else if expression is :literal(text, case) and grammar.nodes[id] is :sequence(_) {
    text_to_characters(grammar.nodes, message, id, text, case, text.size, from)
  } else if expression is :literal(..) | :range(..) {
    prove meaning.node_fits(grammar.nodes, message, id, :no_parts, from, to)
  } else {
    parts_to_node(library, grammar, scope, message, id, expression, derivation, from, to)
  }
}

proof fn parts_to_node(
  library: Library,
  grammar: Grammar,
  scope: ScopeId,
  message: [u32],
  id: Id,
  expression: Expression,
  derivation: Derivation,
  from: Int,
  to: Int,
) {
  require has_same_parts(library, grammar, scope, id, expression)
  require written.parts_fit(library, scope, message, expression, derivation, from, to)
  claim node_covers(grammar.nodes, message, id, written.part_count(derivation), from, to)
  decreases (derivation_size(derivation), 0)

  inner = written.inner_scope(library, scope, expression)
  if derivation is :then(before, part, middle, inside) {
    count = written.part_count(before)
    parts_to_node(library, grammar, scope, message, id, expression, before, from, middle)
    part_is_compiled(library, grammar, scope, id, expression, count, part)
    prove every each: Id {
      if meaning.may_follow(grammar.nodes, id, count, each)
          and stands_for(library, grammar, inner, each, part) {
        node_covers(grammar.nodes, message, id, count + 1, from, to)
      }
    } by {
      written_to_node(library, grammar, inner, message, each, part, inside, middle, to)
      one_more_part(grammar.nodes, message, id, count, each, from, middle, to)
    }
  } else {
    prove meaning.parts_fit(grammar.nodes, message, id, :no_parts, from, to)
  }
}

proof fn one_more_part(
  nodes: [Node],
  message: [u32],
  id: Id,
  count: Int,
  part: Id,
  from: Int,
  middle: Int,
  to: Int,
) {
  require node_covers(nodes, message, id, count, from, middle)
  require meaning.may_follow(nodes, id, count, part),
    meaning.spans(nodes, message, part, middle, to)
  claim node_covers(nodes, message, id, count + 1, from, to)

  prove every before: Parse, inside: Parse {
    if meaning.part_count(before) == count
        and meaning.parts_fit(nodes, message, id, before, from, middle)
        and meaning.node_fits(nodes, message, part, inside, middle, to) {
      node_covers(nodes, message, id, count + 1, from, to)
    }
  } by {
    prove meaning.parts_fit(nodes, message, id, :then(before, part, middle, inside), from, to)
  }
}

proof fn characters_to_text(
  nodes: [Node],
  message: [u32],
  id: Id,
  text: [u8],
  case: Case,
  parse: Parse,
  from: Int,
  to: Int,
) {
  require nodes.get(id) is some(:sequence(ids)) and are_characters(nodes, 0, ids, text, case)
  require meaning.parts_fit(nodes, message, id, parse, from, to)
  claim to - from == meaning.part_count(parse) <= text.size
    and written.spells(message, from, text[..to - from], case)

  if parse is :then(before, _, middle, _) {
    characters_to_text(nodes, message, id, text, case, before, from, middle)
  }
}

proof fn text_to_characters(
  nodes: [Node],
  message: [u32],
  id: Id,
  text: [u8],
  case: Case,
  count: Int,
  from: Int,
) {
  require nodes.get(id) is some(:sequence(ids)) and are_characters(nodes, 0, ids, text, case)
  require written.spells(message, from, text, case), 0 <= count <= text.size
  claim node_covers(nodes, message, id, count, from, from + count)
  decreases count

  if count == 0 {
    prove meaning.parts_fit(nodes, message, id, :no_parts, from, from)
  } else if nodes[id] is :sequence(ids) {
    to = from + count
    text_to_characters(nodes, message, id, text, case, count - 1, from)
    one_more_part(nodes, message, id, count - 1, ids[count - 1], from, to - 1, to)
  }
}

spec fn parse_size(parse: Parse) -> Int {
  claim result >= 0

  if parse is :then(before, _, _, inside) { parse_size(before) + parse_size(inside) + 1 } else { 0 }
}

spec fn derivation_size(derivation: Derivation) -> Int {
  claim result >= 0

  if derivation is :then(before, _, _, inside) {
    derivation_size(before) + derivation_size(inside) + 1
  } else {
    0
  }
}
