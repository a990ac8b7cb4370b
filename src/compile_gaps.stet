// The proof that a rule's node leads to a gap just if the written rule relies on something
// undefined.
part of compile

pub proof fn gaps_as_written(book: Rulebook, grammar: Grammar, name: Text) {
  require is_compiled(book, grammar)
  claim written.relies_on_undefined(book, name)
    != (grammar.roots.get(abnf.key(name)) is some(root)
      and not meaning.relies_on_gap(grammar.nodes, root))

  if grammar.roots.get(abnf.key(name)) is some(root) {
    prove every route: Route {
      if meaning.leads_to_gap(grammar.nodes, root, route) {
        written.relies_on_undefined(book, name)
      }
    } by {
      route_to_trail(book, grammar, root, :name(name), route)
    }

    prove every trail: Trail {
      if written.leads_to_undefined(book, :name(name), trail) {
        meaning.relies_on_gap(grammar.nodes, root)
      }
    } by {
      trail_to_route(book, grammar, root, :name(name), trail)
    }
  } else {
    prove written.leads_to_undefined(book, :name(name), :here)
  }
}

proof fn route_to_trail(
  book: Rulebook,
  grammar: Grammar,
  id: Id,
  expression: Expression,
  route: Route,
) {
  require is_compiled(book, grammar), stands_for(book, grammar, id, expression)
  require meaning.leads_to_gap(grammar.nodes, id, route)
  claim written.reaches_undefined(book, expression)
  decreases (route_size(route), if expression is :name(_) { 1 } else { 0 })

  if copied_rule(grammar, id, expression) is some(core) {
    route_to_trail(book, grammar, id, core, route)
    trail_grows(book, expression, core)
  } else if route is :through(part, rest) {
    if expression is :literal(..) { prove not meaning.leads_to_gap(grammar.nodes, part, rest) }
    prove any each: Expression {
      written.refers_to(book, expression, each) and stands_for(book, grammar, part, each)
    }

    prove every each: Expression {
      if written.refers_to(book, expression, each) and stands_for(book, grammar, part, each) {
        written.reaches_undefined(book, expression)
      }
    } by {
      route_to_trail(book, grammar, part, each, rest)

      // The part's trail is one step short of the expression's.
      trail_grows(book, expression, each)
    }
  } else {
    prove written.leads_to_undefined(book, expression, :here)
  }
}

proof fn trail_to_route(
  book: Rulebook,
  grammar: Grammar,
  id: Id,
  expression: Expression,
  trail: Trail,
) {
  require is_compiled(book, grammar), stands_for(book, grammar, id, expression)
  require written.leads_to_undefined(book, expression, trail)
  claim meaning.relies_on_gap(grammar.nodes, id)

  :through(part, rest) = trail else {
    prove meaning.leads_to_gap(grammar.nodes, id, :here)
    return
  }

  if copied_rule(grammar, id, expression) is not none {
    trail_to_route(book, grammar, id, part, rest)
  } else {
    prove any each: Id {
      meaning.refers_to(grammar.nodes, id, each) and stands_for(book, grammar, each, part)
    }

    prove every each: Id {
      if meaning.refers_to(grammar.nodes, id, each) and stands_for(book, grammar, each, part) {
        meaning.relies_on_gap(grammar.nodes, id)
      }
    } by {
      trail_to_route(book, grammar, each, part, rest)
      gaps.relies_through(grammar.nodes, id)
    }
  }
}

proof fn trail_grows(book: Rulebook, expression: Expression, part: Expression) {
  require written.refers_to(book, expression, part), written.reaches_undefined(book, part)
  claim written.reaches_undefined(book, expression)

  prove every rest: Trail {
    if written.leads_to_undefined(book, part, rest) { written.reaches_undefined(book, expression) }
  } by {
    prove written.leads_to_undefined(book, expression, :through(part, rest))
  }
}

spec fn route_size(route: Route) -> Int {
  claim result >= 0

  if route is :through(_, rest) { route_size(rest) + 1 } else { 0 }
}
