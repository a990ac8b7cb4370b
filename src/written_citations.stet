// The proof that a cited rule matches just what it does in its own document, whatever the others
// say.
part of written

// Whether these documents are the same in both libraries, and only cite each other.
pub spec fn share(one: Library, other: Library, scopes: Set<ScopeId>) -> Bool {
  every scope in scopes {
    one.scopes.get(scope) is some(first)
      and other.scopes.get(scope) is some(second)
      and identical(first.book, second.book)
      and identical(first.links, second.links)
      and every _, link in first.links {
        if link is :found(source) { scopes.has(source) }
      }
  }
}

// `other` may differ in any document that the source doesn't lead to, such as the one that cites
// it.
pub proof fn citation_matches(
  library: Library,
  other: Library,
  shared_scopes: Set<ScopeId>,
  scope: ScopeId,
  expression: Expression,
  message: [u32],
  from: Int,
  to: Int,
) {
  require share(library, other, shared_scopes), scope < library.scopes.size
  claim if expression is :citation(citation)
      and library.scopes[scope].links.get(citation.label) is some(:found(source))
      and shared_scopes.has(source) {
    spans(library, scope, message, expression, from, to)
      == spans(other, source, message, :name(citation.name), from, to)
  }

  :citation(citation) = expression else return
  some(:found(source)) = library.scopes[scope].links.get(citation.label) else return
  if not shared_scopes.has(source) { return }
  prove every derivation: Derivation {
    fits(library, scope, message, expression, derivation, from, to)
      == fits(other, source, message, :name(citation.name), derivation, from, to)
  } by {
    shared_parts_fit(
      library,
      other,
      shared_scopes,
      source,
      message,
      :name(citation.name),
      derivation,
      from,
      to,
    )
  }
}

proof fn shared_parts_fit(
  one: Library,
  other: Library,
  scopes: Set<ScopeId>,
  scope: ScopeId,
  message: [u32],
  expression: Expression,
  derivation: Derivation,
  from: Int,
  to: Int,
) {
  require share(one, other, scopes), scopes.has(scope)
  claim parts_fit(one, scope, message, expression, derivation, from, to)
    == parts_fit(other, scope, message, expression, derivation, from, to)

  if derivation is :then(before, part, middle, inside) {
    inner = inner_scope(one, scope, expression)
    shared_parts_fit(one, other, scopes, scope, message, expression, before, from, middle)
    shared_parts_fit(one, other, scopes, inner, message, part, inside, middle, to)
  }
}
