// The proof that a rule's node leads to a gap just if the written rule relies on something
// undefined.
part of compile

pub proof fn gaps_as_written(library: Library, grammar: Grammar, scope: ScopeId, name: Text) {
  require is_compiled(library, grammar), scope < library.scopes.size
  claim written.relies_on_undefined(library, scope, name)
    != (grammar.roots.get(Key(scope, name)) is some(root)
      and not meaning.relies_on_gap(grammar.nodes, root))

  if grammar.roots.get(Key(scope, name)) is some(root) {
    prove every route: Route {
      if meaning.leads_to_gap(grammar.nodes, root, route) {
        written.relies_on_undefined(library, scope, name)
      }
    } by {
      route_to_trail(library, grammar, scope, root, :name(name), route)
    }

    prove every trail: Trail {
      if written.leads_to_undefined(library, scope, :name(name), trail) {
        meaning.relies_on_gap(grammar.nodes, root)
      }
    } by {
      trail_to_route(library, grammar, scope, root, :name(name), trail)
    }
  } else {
    prove written.leads_to_undefined(library, scope, :name(name), :here)
  }
}

proof fn route_to_trail(
  library: Library,
  grammar: Grammar,
  scope: ScopeId,
  id: Id,
  expression: Expression,
  route: Route,
) {
  require is_compiled(library, grammar), stands_for(library, grammar, scope, id, expression)
  require meaning.leads_to_gap(grammar.nodes, id, route)
  claim written.reaches_undefined(library, scope, expression)
  decreases (route_size(route), if expression is :name(_) | :citation(_) { 1 } else { 0 })

  inner = written.inner_scope(library, scope, expression)
  if copied_rule(library, grammar, scope, id, expression) is some(core) {
    route_to_trail(library, grammar, inner, id, core, route)
    trail_grows(library, scope, expression, core)
  } else if route is :through(part, rest) {
    if expression is :literal(..) { prove not meaning.leads_to_gap(grammar.nodes, part, rest) }
    prove any each: Expression {
      written.refers_to(library, scope, expression, each)
        and stands_for(library, grammar, inner, part, each)
    }

    prove every each: Expression {
      if written.refers_to(library, scope, expression, each)
          and stands_for(library, grammar, inner, part, each) {
        written.reaches_undefined(library, scope, expression)
      }
    } by {
      route_to_trail(library, grammar, inner, part, each, rest)

      // The part's trail is one step short of the expression's.
      trail_grows(library, scope, expression, each)
    }
  } else {
    prove written.leads_to_undefined(library, scope, expression, :here)
  }
}

proof fn trail_to_route(
  library: Library,
  grammar: Grammar,
  scope: ScopeId,
  id: Id,
  expression: Expression,
  trail: Trail,
) {
  require is_compiled(library, grammar), stands_for(library, grammar, scope, id, expression)
  require written.leads_to_undefined(library, scope, expression, trail)
  claim meaning.relies_on_gap(grammar.nodes, id)

  inner = written.inner_scope(library, scope, expression)
  :through(part, rest) = trail else {
    prove meaning.leads_to_gap(grammar.nodes, id, :here)
    return
  }

  if copied_rule(library, grammar, scope, id, expression) is not none {
    trail_to_route(library, grammar, inner, id, part, rest)
  } else {
    prove any each: Id {
      meaning.refers_to(grammar.nodes, id, each) and stands_for(library, grammar, inner, each, part)
    }

    prove every each: Id {
      if meaning.refers_to(grammar.nodes, id, each)
          and stands_for(library, grammar, inner, each, part) {
        meaning.relies_on_gap(grammar.nodes, id)
      }
    } by {
      trail_to_route(library, grammar, inner, each, part, rest)
      gaps.relies_through(grammar.nodes, id)
    }
  }
}

proof fn trail_grows(library: Library, scope: ScopeId, expression: Expression, part: Expression) {
  require written.refers_to(library, scope, expression, part),
    written.reaches_undefined(library, written.inner_scope(library, scope, expression), part)
  claim written.reaches_undefined(library, scope, expression)

  inner = written.inner_scope(library, scope, expression)
  prove every rest: Trail {
    if written.leads_to_undefined(library, inner, part, rest) {
      written.reaches_undefined(library, scope, expression)
    }
  } by {
    prove written.leads_to_undefined(library, scope, expression, :through(part, rest))
  }
}

spec fn route_size(route: Route) -> Int {
  claim result >= 0

  if route is :through(_, rest) { route_size(rest) + 1 } else { 0 }
}
