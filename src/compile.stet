// Turns a rulebook into the nodes that the parser runs.
import ./abnf { Case, Expression }
import ./core_rules { CoreRule }
import ./grammar { Grammar, Id, Node, Source, Symbol }
import ./rulebook { Rule, Rulebook }

pub fn compile(book: Rulebook) -> Grammar {
  var grammar = Grammar { nodes: [], sources: [], roots: Map() }

  // Each rule gets its node first, since rules may refer to later ones and to themselves.
  for key, rule in book.rules {
    id = add(edit grammar, :choice([]), Source { rule: rule.name() })
    grammar.roots[key] = id
  }

  for key, rule in book.rules {
    node = rule_node(edit grammar, rule)
    grammar.nodes[grammar.roots[key]] = node
  }

  // An example may name a core rule too.
  for core in core_rules.all {
    if grammar.roots.has(abnf.key(core.name)) { continue }
    option = add_core_rule(edit grammar, core, core.name)
    id = add(edit grammar, :choice([option]), Source { rule: core.name })
    grammar.roots[abnf.key(core.name)] = id
  }

  grammar
}

fn add(edit grammar: Grammar, take node: Node, source: Source) -> Id {
  grammar.nodes.push(node)
  grammar.sources.push(source)
  grammar.nodes.size - 1
}

fn rule_node(edit grammar: Grammar, rule: Rule) -> Node {
  parts = rule.parts() catch _ { return :gap(:broken(rule.name())) }
  var options = List<Id>()
  if parts.all(((_, reading)) => reading.is_addition) {
    core = core_rules.find(rule.name()) else return :gap(:incomplete(rule.name()))
    options.push(add_core_rule(edit grammar, core, rule.name()))
  }

  for (_, reading) in parts {
    options.push(add_expression(edit grammar, reading.expression, Source { rule: rule.name() }))
  }

  :choice(options)
}

// Each use of a core rule gets a copy, so that a message can say "DIGIT in year".
fn add_core_rule(edit grammar: Grammar, core: CoreRule, used_in: Str) -> Id {
  decreases (0, abnf.weight(core.expression) + 1)

  add_expression(edit grammar, core.expression, Source { rule: used_in, core_rule: core.name })
}

fn add_expression(edit grammar: Grammar, expression: Expression, source: Source) -> Id {
  decreases (if abnf.has_name(expression) { 1 } else { 0 }, abnf.weight(expression))

  node: Node = match expression {
    :name(name) => {
      if grammar.roots.get(abnf.key(name)) is some(id) { return id }
      if core_rules.find(name) is some(core) {
        return add_core_rule(edit grammar, core, source.rule)
      }

      :gap(:undefined(name))
    }
    :prose(text) => :gap(:prose(text))
    :literal(text, case) if text.size == 1 => character(text[0], case)
    :literal(text, case) =>
      :sequence(text.bytes.map(byte => add(edit grammar, character(byte, case), source)))
    :range(low, high) => :symbol(Symbol { low, high, case: :exact_case })
    :sequence(parts) => :sequence(parts.map(part => add_expression(edit grammar, part, source)))
    :choice(options) => :choice(options.map(option => add_expression(edit grammar, option, source)))
    :repeat(part, times) => :repeat(add_expression(edit grammar, part, source), times)
  }

  add(edit grammar, node, source)
}

fn character(byte: u8, case: Case) -> Node { :symbol(Symbol { low: byte, high: byte, case }) }
