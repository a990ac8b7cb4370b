// What a draft's rules mean as they're written, by RFC 5234 and RFC 7405. It says nothing of nodes
// or of the parser.
import ./abnf { Case, Expression }
import ./core_rules
import ./rulebook { Rulebook }

// Whether the name with this key has a meaning, from the draft or else from the core rules.
pub spec fn is_defined(book: Rulebook, key: Str) -> Bool {
  rule = book.rules.get(key) else return core_rules.all.has(key)
  rule.is_clear() and (rule.has_base() or core_rules.all.has(key))
}

// Whether this is one of the name's alternatives. An = replaces a core rule, and a =/ adds to it.
pub spec fn is_option(book: Rulebook, key: Str, option: Expression) -> Bool {
  is_core = core_rules.all.get(key) is some(core) and core.expression == option
  rule = book.rules.get(key) else return is_core
  is_defined(book, key) and (rule.says(option) or (is_core and not rule.has_base()))
}

// Whether the whole message matches the rule with this name.
pub spec fn matches(book: Rulebook, name: Text, message: [u32]) -> Bool {
  spans(book, message, :name(name), 0, message.size)
}

// How an expression's parts cover a stretch of the message. `then(before, part, middle, inside)`
// says that `before` covers it up to `middle`, and that `part` covers the rest, as `inside` says.
pub spec type Derivation = no_parts | then(Derivation, Expression, Int, Derivation)

pub spec fn spans(
  book: Rulebook,
  message: [u32],
  expression: Expression,
  from: Int,
  to: Int,
) -> Bool {
  any derivation: Derivation { fits(book, message, expression, derivation, from, to) }
}

pub spec fn fits(
  book: Rulebook,
  message: [u32],
  expression: Expression,
  derivation: Derivation,
  from: Int,
  to: Int,
) -> Bool {
  match expression {
    :literal(text, case) => to == from + text.size and spells(message, from, text, case)
    :range(low, high) =>
      0 <= from < message.size and to == from + 1 and low <= message[from] <= high
    else => is_enough(expression, part_count(derivation))
      and parts_fit(book, message, expression, derivation, from, to)
  }
}

pub spec fn parts_fit(
  book: Rulebook,
  message: [u32],
  expression: Expression,
  derivation: Derivation,
  from: Int,
  to: Int,
) -> Bool {
  match derivation {
    :no_parts => from == to
    :then(before, part, middle, inside) => {
      parts_fit(book, message, expression, before, from, middle)
        and may_follow(book, expression, part_count(before), part)
        and fits(book, message, part, inside, middle, to)
    }
  }
}

pub spec fn part_count(derivation: Derivation) -> Int {
  claim result >= 0

  match derivation {
    :no_parts => 0
    :then(before, _, _, _) => part_count(before) + 1
  }
}

// Whether `part` may come after `count` parts of the expression.
pub spec fn may_follow(
  book: Rulebook,
  expression: Expression,
  count: Int,
  part: Expression,
) -> Bool {
  match expression {
    :name(name) => count == 0 and is_option(book, abnf.key(name), part)
    :sequence(parts) => parts.get(count) == part
    :choice(options) => count == 0 and options.has(part)
    :repeat(repeated, times) =>
      part == repeated and not (times.most is some(most) and count >= most)
    :literal(..) | :range(..) | :prose(_) => false
  }
}

// Whether the expression may end after `count` parts.
pub spec fn is_enough(expression: Expression, count: Int) -> Bool {
  match expression {
    :name(_) | :choice(_) => count == 1
    :sequence(parts) => count == parts.size
    :repeat(_, times) => count >= times.least
    :literal(..) | :range(..) | :prose(_) => false
  }
}

// Whether the message has this text at `from`.
pub spec fn spells(message: [u32], from: Int, text: [u8], case: Case) -> Bool {
  every index, byte in text {
    message.get(from + index) is some(code)
      and (code == byte or (case is :any_case and folded(code) == folded(byte)))
  }
}

spec fn folded(code: Int) -> Int {
  if 0x41 <= code <= 0x5a { code + 0x20 } else { code }
}

// Whether checking the rule with this name would need prose, or a name that has no meaning, by way
// of any number of other rules.
pub spec fn relies_on_undefined(book: Rulebook, name: Text) -> Bool {
  reaches_undefined(book, :name(name))
}

// The parts to follow, one after another, to get from an expression to something undefined.
pub spec type Trail = here | through(Expression, Trail)

pub spec fn reaches_undefined(book: Rulebook, expression: Expression) -> Bool {
  any trail: Trail { leads_to_undefined(book, expression, trail) }
}

pub spec fn leads_to_undefined(book: Rulebook, expression: Expression, trail: Trail) -> Bool {
  match trail {
    :here => expression is :prose(_)
      or (expression is :name(name) and not is_defined(book, abnf.key(name)))
    :through(part, rest) =>
      refers_to(book, expression, part) and leads_to_undefined(book, part, rest)
  }
}

pub spec fn refers_to(book: Rulebook, expression: Expression, part: Expression) -> Bool {
  match expression {
    :name(name) => is_option(book, abnf.key(name), part)
    :sequence(parts) | :choice(parts) => parts.has(part)
    :repeat(repeated, _) => part == repeated
    :literal(..) | :range(..) | :prose(_) => false
  }
}

// Whether some way through the rule with this name comes to an end, and so needs no recursion
// without a way out. Prose is taken to, and so is a name that has no meaning.
pub spec fn can_finish(book: Rulebook, name: Text) -> Bool {
  any depth: Depth { finishes_within(book, :name(name), depth.levels) }
}

pub spec data Depth { levels: Int }

pub spec fn finishes_within(book: Rulebook, expression: Expression, depth: Int) -> Bool {
  depth > 0 and match expression {
    :name(name) => not is_defined(book, abnf.key(name))
      or any option in options_of(book, abnf.key(name)) { finishes_within(book, option, depth - 1) }
    :sequence(parts) => every part in parts { finishes_within(book, part, depth - 1) }
    :choice(options) => any option in options { finishes_within(book, option, depth - 1) }
    :repeat(part, times) => times.least == 0 or finishes_within(book, part, depth - 1)
    :literal(..) | :range(..) | :prose(_) => true
  }
}

pub spec fn options_of(book: Rulebook, key: Str) -> [Expression] {
  claim every option: Expression { result.has(option) == is_option(book, key, option) }

  core: [Expression] = if core_rules.all.get(key) is some(rule) { [rule.expression] } else { [] }
  own: [Expression] = if book.rules.get(key) is some(rule) {
    rule.definitions.filter_map(each => if each.body is :readable(reading) {
      reading.expression
    } else {
      none
    })
  } else {
    []
  }

  (core + own).filter(option => is_option(book, key, option))
}
