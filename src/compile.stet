// Turns the rules of a draft and its sources into the nodes that the parser runs.
part compile_shape, compile_matches, compile_gaps, compile_finishes

import ./abnf { Case, Expression }
import ./core_rules { CoreRule }
import ./definition { Definition, Reading }
import ./gaps
import ./grammar { Gap, Grammar, Id, Node, Origin, SourceProse, Symbol, Unavailable }
import ./library { Key, Library, ScopeId, own }
import ./meaning { Parse, Route }
import ./rulebook { Rule }
import ./written { Derivation, Trail }

pub fn compile(library: Library) -> Grammar {
  claim is_compiled(library, result)

  var grammar = Grammar { nodes: [], origins: [], roots: Map() }
  keys = all_keys(library)

  // Each rule gets its node first, since rules may refer to later ones and to themselves.
  for key in keys {
    invariant grammar.nodes.size == grammar.roots.size
    invariant are_numbered(grammar.roots, grammar.nodes.size)
    invariant every each: Key {
      grammar.roots.has(each) == (keys.has(each) and not _rest.has(each))
    }

    id = add(edit grammar, :choice([]), Origin { rule: rule_name(library, key) })
    grammar.roots[key] = id
  }

  for key in keys {
    invariant every done, id in grammar.roots {
      _rest.has(done) or is_rule(library, grammar, grammar.nodes[id], done)
    }

    spec before = grammar
    node = rule_node(edit grammar, library, key)
    spec middle = grammar
    grammar.nodes[grammar.roots[key]] = node
    proof rules_stay(library, before, middle)
    proof rules_stay(library, middle, grammar)
  }

  grammar
}

// An example or a citation may name a core rule too, so each document has those.
fn all_keys(library: Library) -> Set<Key> {
  claim every key: Key { result.has(key) == has_root(library, key) }

  var keys = Set<Key>()
  for scope, each in library.scopes {
    invariant every key: Key {
      keys.has(key) == (key.scope < scope and has_root(library, key))
    }

    names = each.book.rules.keys() + core_rules.all.keys()
    for index, name in names {
      invariant every key: Key {
        keys.has(key)
          == if key.scope == scope {
            names[..index].has(key.name)
          } else {
            key.scope < scope and has_root(library, key)
          }
      }

      keys.add(Key { scope, name })
    }
  }

  keys
}

fn rule_name(library: Library, key: Key) -> Text {
  if library.scopes[key.scope].book.rules.get(key.name) is some(rule) {
    library.full_name(key.scope, rule.name())
  } else {
    library.full_name(key.scope, core_rules.all[key.name].name)
  }
}

fn add(edit grammar: Grammar, take node: Node, origin: Origin) -> Id {
  grammar.nodes.push(node)
  grammar.origins.push(origin)
  grammar.nodes.size - 1
}

fn rule_node(edit grammar: Grammar, library: Library, key: Key) -> Node {
  proved require is_ready(library, grammar)
  claim grows(old grammar, grammar) and is_rule(library, grammar, result, key)

  (scope, name) = (key.scope, rule_name(library, key))
  parts: List<(Definition, Reading)> = if library.scopes[scope].book.rules.get(key.name)
      is some(rule) {
    rule.parts() catch _ { return :gap(broken(scope, rule, name)) }
  } else {
    []
  }

  var options = List<Id>()
  spec var meant = List<Expression>()
  if parts.all(((_, reading)) => reading.is_addition) {
    core = core_rules.all.get(key.name) else return :gap(:incomplete(name))
    options.push(add_core_rule(edit grammar, library, scope, core, name))
    spec meant += [core.expression]
  }

  spec first = meant
  for index, (_, reading) in parts {
    invariant grows(old grammar, grammar) and stand_for(library, grammar, scope, options, meant)
    invariant meant == first + parts[..index].map(part => part.1.expression)

    spec before = grammar
    options.push(add_expression(edit grammar, library, scope, reading.expression, Origin {
      rule: name,
    }))

    spec meant += [reading.expression]
    proof rules_stay(library, before, grammar)
  }

  prove every each: Expression { meant.has(each) == written.is_option(library, key, each) }
  :choice(options)
}

fn broken(scope: ScopeId, rule: Rule, name: Str) -> Gap {
  if scope == own { return :broken_in_draft(name) }
  if rule.definitions.any(each => each.body is :unreadable(_)) {
    :unreadable_in_source(name)
  } else {
    :conflicting_in_source(name)
  }
}

fn prose(scope: ScopeId, words: Str, origin: Origin) -> Gap {
  if scope == own {
    :prose_in_draft(words)
  } else {
    :prose_in_source(Box.of(SourceProse { words, rule: origin.rule }))
  }
}

// Each use of a core rule gets a copy, so that a message can say "DIGIT in year".
fn add_core_rule(
  edit grammar: Grammar,
  library: Library,
  scope: ScopeId,
  core: CoreRule,
  used_in: Str,
) -> Id {
  proved require is_ready(library, grammar)
  claim grows(old grammar, grammar) and stands_for(library, grammar, scope, result, core.expression)
  decreases (0, abnf.weight(core.expression), 1)

  add_expression(edit grammar, library, scope, core.expression, Origin {
    rule: used_in,
    core_rule: core.name,
  })
}

fn add_expression(
  edit grammar: Grammar,
  library: Library,
  scope: ScopeId,
  expression: Expression,
  origin: Origin,
) -> Id {
  proved require is_ready(library, grammar)
  claim grows(old grammar, grammar) and stands_for(library, grammar, scope, result, expression)
  decreases (if abnf.has_name(expression) { 1 } else { 0 }, abnf.weight(expression), 0)

  node: Node = match expression {
    :name(name) => {
      key = Key(scope, name)
      if core_rules.all.get(key.name) is some(core)
          and not library.scopes[scope].book.rules.has(key.name) {
        return add_core_rule(edit grammar, library, scope, core, origin.rule)
      }

      if grammar.roots.get(key) is some(id) { return id }
      :gap(:undefined(library.full_name(scope, name)))
    }
    :citation(citation) => match library.scopes[scope].links.get(citation.label) {
      some(:found(source)) => {
        if grammar.roots.get(Key(source, citation.name)) is some(id) { return id }
        :gap(:undefined(library.full_name(source, citation.name)))
      }
      some(:unavailable(fault)) => {
        name = library.cited_name(scope, citation.value)
        :gap(:unavailable(Box.of(Unavailable { name, fault })))
      }
      none => :gap(prose(scope, citation.words, origin))
    }
    :prose(text) => :gap(prose(scope, text, origin))
    :literal(text, case) if text.size == 1 => character(text[0], case)
    :literal(text, case) => :sequence(add_characters(edit grammar, text, case, origin))
    :range(low, high) => :symbol(Symbol { low, high, case: :exact_case })
    :sequence(parts) => :sequence(add_each(edit grammar, library, scope, parts, origin))
    :choice(options) => :choice(add_each(edit grammar, library, scope, options, origin))
    :repeat(part, times) =>
      :repeat(add_expression(edit grammar, library, scope, part, origin), times)
  }

  spec before = grammar
  id = add(edit grammar, node, origin)
  proof rules_stay(library, before, grammar)
  id
}

fn add_each(
  edit grammar: Grammar,
  library: Library,
  scope: ScopeId,
  parts: [Expression],
  origin: Origin,
) -> List<Id> {
  proved require is_ready(library, grammar)
  claim grows(old grammar, grammar) and stand_for(library, grammar, scope, result, parts)
  decreases (
    if parts.any(part => abnf.has_name(part)) { 1 } else { 0 },
    parts.sum(part => abnf.weight(part)),
    1,
  )

  var ids = List<Id>()
  for part in parts {
    spec before = grammar
    ids.push(add_expression(edit grammar, library, scope, part, origin))
    proof rules_stay(library, before, grammar)
  }

  ids
}

fn add_characters(edit grammar: Grammar, text: Str, case: Case, origin: Origin) -> List<Id> {
  claim grows(old grammar, grammar)
    and are_characters(grammar.nodes, old grammar.nodes.size, result, text, case)

  var ids = List<Id>()
  for byte in text.bytes { ids.push(add(edit grammar, character(byte, case), origin)) }

  ids
}

fn character(byte: u8, case: Case) -> Node { :symbol(Symbol { low: byte, high: byte, case }) }
