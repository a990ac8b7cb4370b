// Finds the rules that no message can finish, since they need a recursion with no way out.
import ./compile
import ./draft { Problem }
import ./grammar { Grammar, Id, Node }
import ./library { Key, Library, own }
import ./meaning { Depth, can_finish, finishes_within, refers_to }
import ./rulebook { Rule }
import ./written

pub fn warnings(library: Library, grammar: Grammar) -> List<Problem> {
  proved require compile.is_compiled(library, grammar)

  // Each of the draft's rules that can't finish as it's written has one warning, and no other rule
  // has any.
  claim result
    == library.scopes[own].book.rules.values()
      .filter(rule => not written.can_finish(library, own, rule.name()))
      .map(rule => warning(rule))

  finishes = finishing_nodes(grammar.nodes)
  var problems = List<Problem>()
  for _, rule in library.scopes[own].book.rules {
    proof compile.finishes_as_written(library, grammar, own, rule.name())
    if not finishes[grammar.roots[Key.own(rule.name())]] { problems.push(warning(rule)) }
  }

  problems
}

fn warning(rule: Rule) -> Problem {
  Problem {
    place: rule.definitions[0].place,
    message: "Nothing can match `{rule.name()}`, since it needs a recursion with no way out.",
    severity: :warning,
  }
}

// Returns whether each node can finish. This runs at every key, so a node is only looked at again
// when one of its parts turns out to finish, and a sequence goes on from where it was held up.
fn finishing_nodes(nodes: [Node]) -> List<Bool> {
  claim result.size == nodes.size
  claim every id, each in result { each == can_finish(nodes, id) }
  claim terminates

  users = users_of(nodes)
  var finishes = List.filled(nodes.size, false), passed = List.filled(nodes.size, Size(0))
  var pending = List.filled_by(nodes.size, id => Id(id))
  spec var depth = 0
  while not pending.is_empty() {
    invariant every id, each in finishes {
      if each { finishes_within(nodes, id, depth) }
    }

    invariant every id, node in nodes { has_passed(node, finishes, passed[id]) }
    invariant every id, node in nodes {
      finishes[id] or pending.has(id) or not has_way_through(node, finishes)
    }

    decreases (finishes.count(each => not each), pending.size)

    id = pending.remove(pending.size - 1)
    if finishes[id] { continue }
    is_through = match nodes[id] {
      :sequence(parts) => {
        passed[id] = first_unfinished(parts, finishes, passed[id])
        passed[id] == parts.size
      }
      :choice(options) => options.any(option => finishes[option])
      :repeat(part, times) => times.least == 0 or finishes[part]
      :symbol(_) | :gap(_) => true
    }

    if not is_through { continue }
    prove every each: Id {
      if finishes_within(nodes, each, depth) { finishes_within(nodes, each, depth + 1) }
    }

    spec depth += 1
    finishes[id] = true
    pending.extend(users[id])
  }

  prove every id in 0..nodes.size {
    every limit: Depth {
      if finishes_within(nodes, id, limit.levels) { finishes[id] }
    }
  } by {
    none_is_missed(nodes, finishes, id, limit.levels)
  }

  finishes
}

fn first_unfinished(parts: [Id], finishes: [Bool], from: Size) -> Size {
  if parts[from..].find_where(part => not finishes[part]) is some(at) {
    from + at
  } else {
    parts.size
  }
}

// Returns the nodes that have each node as a part.
fn users_of(nodes: [Node]) -> List<List<Id>> {
  claim result.size == nodes.size
  claim are_listed(nodes, result, nodes.size)

  var users = List.filled(nodes.size, List<Id>())
  for id, node in nodes {
    match node {
      :sequence(parts) | :choice(parts) => for index, part in parts {
        invariant every done in parts[..index] { done < users.size and users[done].has(id) }

        users[part].push(id)
      }
      :repeat(part, _) => users[part].push(id)
      :symbol(_) | :gap(_) => {}
    }
  }

  users
}

// Whether each of the first `count` nodes is among the users of its parts.
spec fn are_listed(nodes: [Node], users: [List<Id>], count: Int) -> Bool {
  every id: Id, part: Id {
    if id < count and refers_to(nodes, id, part) { part < users.size and users[part].has(id) }
  }
}

spec fn has_passed(node: Node, finishes: [Bool], count: Int) -> Bool {
  :sequence(parts) = node else return true
  every index, part in parts { index >= count or finishes.get(part) == true }
}

// Whether the node can finish by way of the parts that are known to.
spec fn has_way_through(node: Node, finishes: [Bool]) -> Bool {
  match node {
    :sequence(parts) => every part in parts { finishes.get(part) == true }
    :choice(options) => any option in options { finishes.get(option) == true }
    :repeat(part, times) => times.least == 0 or finishes.get(part) == true
    :symbol(_) | :gap(_) => true
  }
}

proof fn none_is_missed(nodes: [Node], finishes: [Bool], id: Id, depth: Int) {
  require finishes.size == nodes.size, finishes_within(nodes, id, depth)
  require every each, node in nodes { finishes[each] or not has_way_through(node, finishes) }
  claim finishes.get(id) == true
  decreases depth

  prove every part: Id {
    if finishes_within(nodes, part, depth - 1) { finishes.get(part) == true }
  } by {
    none_is_missed(nodes, finishes, part, depth - 1)
  }
}
