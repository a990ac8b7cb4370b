// Turns a rulebook into the nodes that the parser runs.
part compile_shape, compile_matches, compile_gaps, compile_finishes

import ./abnf { Case, Expression }
import ./core_rules { CoreRule }
import ./gaps
import ./grammar { Grammar, Id, Node, Origin, Symbol }
import ./meaning { Parse, Route }
import ./rulebook { Rule, Rulebook }
import ./written { Derivation, Trail }

pub fn compile(book: Rulebook) -> Grammar {
  claim is_compiled(book, result)

  var grammar = Grammar { nodes: [], origins: [], roots: Map() }

  // Each rule gets its node first, since rules may refer to later ones and to themselves.
  for key, rule in book.rules {
    invariant grammar.nodes.size == book.rules.size - _rest.size()
    invariant are_numbered(grammar.roots, grammar.nodes.size)
    invariant every each: Text {
      grammar.roots.has(each) == (book.rules.has(each) and not _rest.has(each))
    }

    id = add(edit grammar, :choice([]), Origin { rule: rule.name() })
    grammar.roots[key] = id
  }

  spec numbered = grammar.roots
  for key, rule in book.rules {
    invariant identical(grammar.roots, numbered) and is_ready(book, grammar)
    invariant every done, id in grammar.roots {
      _rest.has(done) or is_rule(book, grammar, grammar.nodes[id], done)
    }

    spec before = grammar
    node = rule_node(edit grammar, proof_only(book), key, rule)
    spec middle = grammar
    grammar.nodes[grammar.roots[key]] = node
    proof rules_stay(book, before, middle)
    proof rules_stay(book, middle, grammar)
  }

  // An example may name a core rule too.
  for index, key in core_rules.all.keys() {
    invariant is_ready(book, grammar) and are_rules(book, grammar)
    invariant every done in core_rules.all.keys()[..index] { grammar.roots.has(done) }

    if grammar.roots.has(key) { continue }
    core = core_rules.all[key]
    spec before = grammar
    option = add_core_rule(edit grammar, proof_only(book), core, core.name)
    spec middle = grammar
    id = add(edit grammar, :choice([option]), Origin { rule: core.name })
    grammar.roots[key] = id
    proof rules_stay(book, before, grammar)
    proof rules_stay(book, middle, grammar)
  }

  grammar
}

fn add(edit grammar: Grammar, take node: Node, origin: Origin) -> Id {
  grammar.nodes.push(node)
  grammar.origins.push(origin)
  grammar.nodes.size - 1
}

fn rule_node(edit grammar: Grammar, book: ProofOnly<Rulebook>, key: Str, rule: Rule) -> Node {
  proved require is_ready(book, grammar), book.rules.get(key) == rule
  claim grows(old grammar, grammar) and is_rule(book, grammar, result, key)

  parts = rule.parts() catch _ { return :gap(:broken(rule.name())) }
  var options = List<Id>()
  spec var meant = List<Expression>()
  if parts.all(((_, reading)) => reading.is_addition) {
    core = core_rules.all.get(key) else return :gap(:incomplete(rule.name()))
    options.push(add_core_rule(edit grammar, book, core, rule.name()))
    spec meant += [core.expression]
  }

  spec first = meant
  for index, (_, reading) in parts {
    invariant grows(old grammar, grammar) and stand_for(book, grammar, options, meant)
    invariant meant == first + parts[..index].map(part => part.1.expression)

    spec before = grammar
    options.push(add_expression(edit grammar, book, reading.expression, Origin {
      rule: rule.name(),
    }))

    spec meant += [reading.expression]
    proof rules_stay(book, before, grammar)
  }

  prove every each: Expression { meant.has(each) == written.is_option(book, key, each) }
  :choice(options)
}

// Each use of a core rule gets a copy, so that a message can say "DIGIT in year".
fn add_core_rule(
  edit grammar: Grammar,
  book: ProofOnly<Rulebook>,
  core: CoreRule,
  used_in: Str,
) -> Id {
  proved require is_ready(book, grammar)
  claim grows(old grammar, grammar) and stands_for(book, grammar, result, core.expression)
  decreases (0, abnf.weight(core.expression), 1)

  add_expression(edit grammar, book, core.expression, Origin {
    rule: used_in,
    core_rule: core.name,
  })
}

fn add_expression(
  edit grammar: Grammar,
  book: ProofOnly<Rulebook>,
  expression: Expression,
  origin: Origin,
) -> Id {
  proved require is_ready(book, grammar)
  claim grows(old grammar, grammar) and stands_for(book, grammar, result, expression)
  decreases (if abnf.has_name(expression) { 1 } else { 0 }, abnf.weight(expression), 0)

  node: Node = match expression {
    :name(name) => {
      key = abnf.key(name)
      if grammar.roots.get(key) is some(id) { return id }
      if core_rules.all.get(key) is some(core) {
        return add_core_rule(edit grammar, book, core, origin.rule)
      }

      :gap(:undefined(name))
    }
    :prose(text) => :gap(:prose(text))
    :literal(text, case) if text.size == 1 => character(text[0], case)
    :literal(text, case) => :sequence(add_characters(edit grammar, text, case, origin))
    :range(low, high) => :symbol(Symbol { low, high, case: :exact_case })
    :sequence(parts) => :sequence(add_each(edit grammar, book, parts, origin))
    :choice(options) => :choice(add_each(edit grammar, book, options, origin))
    :repeat(part, times) => :repeat(add_expression(edit grammar, book, part, origin), times)
  }

  spec before = grammar
  id = add(edit grammar, node, origin)
  proof rules_stay(book, before, grammar)
  id
}

fn add_each(
  edit grammar: Grammar,
  book: ProofOnly<Rulebook>,
  parts: [Expression],
  origin: Origin,
) -> List<Id> {
  proved require is_ready(book, grammar)
  claim grows(old grammar, grammar) and stand_for(book, grammar, result, parts)
  decreases (
    if parts.any(part => abnf.has_name(part)) { 1 } else { 0 },
    parts.sum(part => abnf.weight(part)),
    1,
  )

  var ids = List<Id>()
  for part in parts {
    spec before = grammar
    ids.push(add_expression(edit grammar, book, part, origin))
    proof rules_stay(book, before, grammar)
  }

  ids
}

fn add_characters(edit grammar: Grammar, text: Str, case: Case, origin: Origin) -> List<Id> {
  claim grows(old grammar, grammar)
    and are_characters(grammar.nodes, old grammar.nodes.size, result, text, case)

  var ids = List<Id>()
  for byte in text.bytes { ids.push(add(edit grammar, character(byte, case), origin)) }

  ids
}

fn character(byte: u8, case: Case) -> Node { :symbol(Symbol { low: byte, high: byte, case }) }
