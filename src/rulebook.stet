// Gathers the definitions from all over a draft into one rule for each name.
import ./abnf { Expression }
import ./definition { Definition, Reading }
import ./draft { Block, Problem }

// Every definition of one name, in the draft's order.
pub data Rule { definitions: List<Definition> } where definitions.size > 0

// `rules` is keyed by `abnf.key`, in the order that the names are first defined. `ownerless` has an
// error for each line of grammar that belongs to no rule, since it's above its block's first.
pub data Rulebook { rules: Map<Text, Rule>, ownerless: List<Problem> }

pub fn read(blocks: [Block]) -> Rulebook {
  // No block of rules is overlooked, and no other block is taken for one.
  claim has_exactly(result.rules, blocks.flat_map(block => definitions_in(block)))

  var definitions = List<Definition>(), ownerless = List<Problem>()
  for index, block in blocks {
    invariant definitions == blocks[..index].flat_map(done => definitions_in(done))

    if block.kind() != "abnf" { continue }
    (found, problems) = definition.read_all(block)
    definitions.append(found)
    ownerless.append(problems)
  }

  Rulebook { rules: gather(definitions), ownerless }
}

spec fn definitions_in(block: Block) -> [Definition] {
  if block.kind() == "abnf" { definition.read_all(block).0 } else { [] }
}

spec fn has_exactly(rules: Map<Text, Rule>, definitions: [Definition]) -> Bool {
  has_only(rules, definitions) and every each in definitions { is_filed(rules, each) }
}

fn gather(definitions: [Definition]) -> Map<Text, Rule> {
  // Each definition is in the rule for its name, and a rule has nothing else.
  claim every each in definitions { is_filed(result, each) }
  claim has_only(result, definitions)

  var rules = Map<Text, Rule>()
  for index, each in definitions {
    invariant every done in definitions[..index] { is_filed(rules, done) }

    key = abnf.key(each.name)
    if edit rules.get(key) is some(rule) {
      rule.definitions.push(each)
    } else {
      rules[key] = Rule { definitions: [each] }
    }
  }

  rules
}

spec fn is_filed(rules: Map<Text, Rule>, each: Definition) -> Bool {
  rules.get(abnf.key(each.name)) is some(rule) and rule.definitions.has(each)
}

spec fn has_only(rules: Map<Text, Rule>, definitions: [Definition]) -> Bool {
  every key, rule in rules {
    every each in rule.definitions { definitions.has(each) and abnf.key(each.name) == key }
  }
}

pub fn Rule.name(self) -> Str { @definitions[0].name }

// Whether every definition can be read, and those with = all say the same.
pub spec fn Rule.is_clear(self) -> Bool {
  every one in @definitions {
    one.body is :readable(reading) and every other in @definitions {
      if other.body is :readable(again) and not reading.is_addition and not again.is_addition {
        reading.expression == again.expression
      }
    }
  }
}

// Whether it has a definition with =.
pub spec fn Rule.has_base(self) -> Bool {
  any each in @definitions { each.body is :readable(reading) and not reading.is_addition }
}

// Whether one of its definitions has this right-hand side.
pub spec fn Rule.says(self, expression: Expression) -> Bool {
  any each in @definitions {
    each.body is :readable(reading) and reading.expression == expression
  }
}

// Whether the two have the same sign and the same right-hand side.
pub spec fn is_alike(one: Reading, other: Reading) -> Bool {
  one.is_addition == other.is_addition and one.expression == other.expression
}

// Whether `parts` has these definitions and no others, with repeats left out and the = first.
pub spec fn are_parts(parts: [(Definition, Reading)], definitions: [Definition]) -> Bool {
  (every (each, reading) in parts { definitions.has(each) and each.body == :readable(reading) })
    and (every each in definitions {
      each.body is :readable(reading) and any (_, kept) in parts { is_alike(kept, reading) }
    })
    and every later in 1..parts.size {
      parts[later].1.is_addition
        and every earlier in 0..later { not is_alike(parts[earlier].1, parts[later].1) }
    }
}

// Returns the first definition with =, if there's one, and then each different one with =/. Prose
// often quotes a rule again, so one that repeats another isn't a problem.
pub fn Rule.parts(self) -> List<(Definition, Reading)> fails Problem {
  claim succeeds == @is_clear()
  claim if succeeds { are_parts(result, @definitions) }

  var parts = List<(Definition, Reading)>(), added = Set<Expression>()
  for index, each in @definitions {
    invariant are_parts(parts, @definitions[..index])
    invariant every expression: Expression {
      added.has(expression)
        == any (_, kept) in parts { kept.is_addition and kept.expression == expression }
    }

    reading = match each.body {
      :readable(found) => found
      :unreadable(problem) => fail problem
    }

    if reading.is_addition {
      if added.add(reading.expression) { parts.push((each, reading)) }
    } else if parts.first() is some((first, base)) and not base.is_addition {
      if base.expression != reading.expression {
        fail Problem {
          place: each.place,
          message: "`{each.name}` is defined differently on line {first.place.line + 1}. To add to it, use =/.",
        }
      }
    } else {
      parts.insert(0, (each, reading))
    }
  }

  parts
}

pub fn Rulebook.errors(self) -> List<Problem> {
  var errors = copy @ownerless
  for _, rule in @rules {
    _ = rule.parts() catch problem { errors.push(problem) }
  }

  errors
}

// Returns the name in the last definition that starts on this line or above it.
pub fn Rulebook.last_defined_by(self, line: Size) -> Text? {
  above =
    @rules.filter_map((_, rule) => rule.definitions.last_where(each => each.place.line <= line))
  (try above.max_by(each => each.place.line)).name
}
