// What the rules of a draft and its sources mean as they're written, by RFC 5234 and RFC 7405. It
// says nothing of nodes or of the parser. `scope` is the document that an expression is written in.
part written_citations

import ./abnf { Case, Expression }
import ./core_rules
import ./library { Key, Library, ScopeId }
import ./rulebook { Rule }

// What a name or a citation refers to. A name stays in its own document, and a citation goes to the
// one that its own document lists under that label, if there is one.
pub spec fn key_of(library: Library, scope: ScopeId, expression: Expression) -> Key? {
  match expression {
    :name(name) => Key { scope, name: abnf.key(name) }
    :citation(citation) => {
      :found(source) =
        try (try library.scopes.get(scope)).links.get(citation.label) else return none
      if source >= library.scopes.size { return none }
      Key { scope: source, name: abnf.key(citation.name) }
    }
    else => none
  }
}

// The document that the expression's parts are written in.
pub spec fn inner_scope(library: Library, scope: ScopeId, expression: Expression) -> ScopeId {
  if key_of(library, scope, expression) is some(key) { key.scope } else { scope }
}

// The name's definitions, all of which are in its own document.
pub spec fn rule_of(library: Library, key: Key) -> Rule? {
  (try library.scopes.get(key.scope)).book.rules.get(key.name)
}

// Whether the name with this key has a meaning, from its document or else from the core rules.
pub spec fn is_defined(library: Library, key: Key) -> Bool {
  rule = rule_of(library, key) else return core_rules.all.has(key.name)
  rule.is_clear() and (rule.has_base() or core_rules.all.has(key.name))
}

// Whether this is one of the name's alternatives. An = replaces a core rule, and a =/ adds to it.
pub spec fn is_option(library: Library, key: Key, option: Expression) -> Bool {
  is_core = core_rules.all.get(key.name) is some(core) and core.expression == option
  rule = rule_of(library, key) else return is_core
  is_defined(library, key) and (rule.says(option) or (is_core and not rule.has_base()))
}

// Whether the whole message matches the rule with this name.
pub spec fn matches(library: Library, scope: ScopeId, name: Text, message: [u32]) -> Bool {
  spans(library, scope, message, :name(name), 0, message.size)
}

// How an expression's parts cover a stretch of the message. `then(before, part, middle, inside)`
// says that `before` covers it up to `middle`, and that `part` covers the rest, as `inside` says.
pub spec type Derivation = no_parts | then(Derivation, Expression, Int, Derivation)

pub spec fn spans(
  library: Library,
  scope: ScopeId,
  message: [u32],
  expression: Expression,
  from: Int,
  to: Int,
) -> Bool {
  any derivation: Derivation {
    fits(library, scope, message, expression, derivation, from, to)
  }
}

pub spec fn fits(
  library: Library,
  scope: ScopeId,
  message: [u32],
  expression: Expression,
  derivation: Derivation,
  from: Int,
  to: Int,
) -> Bool {
  match expression {
    :literal(text, case) => to == from + text.size and spells(message, from, text, case)
    :range(low, high) =>
      0 <= from < message.size and to == from + 1 and low <= message[from] <= high
    else => is_enough(expression, part_count(derivation))
      and parts_fit(library, scope, message, expression, derivation, from, to)
  }
}

pub spec fn parts_fit(
  library: Library,
  scope: ScopeId,
  message: [u32],
  expression: Expression,
  derivation: Derivation,
  from: Int,
  to: Int,
) -> Bool {
  match derivation {
    :no_parts => from == to
    :then(before, part, middle, inside) => {
      parts_fit(library, scope, message, expression, before, from, middle)
        and may_follow(library, scope, expression, part_count(before), part)
        and fits(
          library,
          inner_scope(library, scope, expression),
          message,
          part,
          inside,
          middle,
          to,
        )
    }
  }
}

pub spec fn part_count(derivation: Derivation) -> Int {
  claim result >= 0

  match derivation {
    :no_parts => 0
    :then(before, _, _, _) => part_count(before) + 1
  }
}

// Whether `part` may come after `count` parts of the expression.
pub spec fn may_follow(
  library: Library,
  scope: ScopeId,
  expression: Expression,
  count: Int,
  part: Expression,
) -> Bool {
  match expression {
    :name(_) | :citation(_) => count == 0 and refers_to(library, scope, expression, part)
    :sequence(parts) => parts.get(count) == part
    :choice(options) => count == 0 and options.has(part)
    :repeat(repeated, times) =>
      part == repeated and not (times.most is some(most) and count >= most)
    :literal(..) | :range(..) | :prose(_) => false
  }
}

// Whether the expression may end after `count` parts.
pub spec fn is_enough(expression: Expression, count: Int) -> Bool {
  match expression {
    :name(_) | :citation(_) | :choice(_) => count == 1
    :sequence(parts) => count == parts.size
    :repeat(_, times) => count >= times.least
    :literal(..) | :range(..) | :prose(_) => false
  }
}

// Whether the message has this text at `from`.
pub spec fn spells(message: [u32], from: Int, text: [u8], case: Case) -> Bool {
  every index, byte in text {
    message.get(from + index) is some(code)
      and (code == byte or (case is :any_case and folded(code) == folded(byte)))
  }
}

spec fn folded(code: Int) -> Int {
  if 0x41 <= code <= 0x5a { code + 0x20 } else { code }
}

// Whether checking the rule with this name would need prose, or a name or a citation that has no
// meaning, by way of any number of other rules.
pub spec fn relies_on_undefined(library: Library, scope: ScopeId, name: Text) -> Bool {
  reaches_undefined(library, scope, :name(name))
}

// The parts to follow, one after another, to get from an expression to something undefined.
pub spec type Trail = here | through(Expression, Trail)

pub spec fn reaches_undefined(library: Library, scope: ScopeId, expression: Expression) -> Bool {
  any trail: Trail { leads_to_undefined(library, scope, expression, trail) }
}

pub spec fn leads_to_undefined(
  library: Library,
  scope: ScopeId,
  expression: Expression,
  trail: Trail,
) -> Bool {
  match trail {
    :here => expression is :prose(_)
      or (expression is :name(_) | :citation(_)
        and not (key_of(library, scope, expression) is some(key) and is_defined(library, key)))
    :through(part, rest) => refers_to(library, scope, expression, part)
      and leads_to_undefined(library, inner_scope(library, scope, expression), part, rest)
  }
}

pub spec fn refers_to(
  library: Library,
  scope: ScopeId,
  expression: Expression,
  part: Expression,
) -> Bool {
  match expression {
    :name(_) | :citation(_) =>
      key_of(library, scope, expression) is some(key) and is_option(library, key, part)
    :sequence(parts) | :choice(parts) => parts.has(part)
    :repeat(repeated, _) => part == repeated
    :literal(..) | :range(..) | :prose(_) => false
  }
}

// Whether some way through the rule with this name comes to an end, and so needs no recursion
// without a way out. Prose is taken to, and so is a name or a citation that has no meaning.
pub spec fn can_finish(library: Library, scope: ScopeId, name: Text) -> Bool {
  any depth: Depth { finishes_within(library, scope, :name(name), depth.levels) }
}

pub spec data Depth { levels: Int }

pub spec fn finishes_within(
  library: Library,
  scope: ScopeId,
  expression: Expression,
  depth: Int,
) -> Bool {
  depth > 0 and match expression {
    :name(_) | :citation(_) => if key_of(library, scope, expression) is some(key)
        and is_defined(library, key) {
      any option in options_of(library, key) {
        finishes_within(library, key.scope, option, depth - 1)
      }
    } else {
      true
    }
    :sequence(parts) => every part in parts { finishes_within(library, scope, part, depth - 1) }
    :choice(options) => any option in options { finishes_within(library, scope, option, depth - 1) }
    :repeat(part, times) => times.least == 0 or finishes_within(library, scope, part, depth - 1)
    :literal(..) | :range(..) | :prose(_) => true
  }
}

pub spec fn options_of(library: Library, key: Key) -> [Expression] {
  claim every option: Expression { result.has(option) == is_option(library, key, option) }

  core: [Expression] = if core_rules.all.get(key.name) is some(rule) {
    [rule.expression]
  } else {
    []
  }

  own: [Expression] = if rule_of(library, key) is some(rule) {
    rule.definitions.filter_map(each => if each.body is :readable(reading) {
      reading.expression
    } else {
      none
    })
  } else {
    []
  }

  (core + own).filter(option => is_option(library, key, option))
}
