// Finds the rules that no message can finish, since they need a recursion with no way out.
import ./grammar { Grammar, Id, Node }
import ./rulebook { Rulebook }

// Returns their keys in the book.
pub fn rules(book: Rulebook, grammar: Grammar) -> List<Text> {
  finishes = finishing_nodes(grammar.nodes)
  book.rules.keys().filter(key => not finishes[grammar.roots[key]])
}

// Returns whether each node can finish. This runs at every key, so a node is only looked at again
// when one of its parts turns out to finish, and a sequence goes on from where it was held up.
fn finishing_nodes(nodes: [Node]) -> List<Bool> {
  users = users_of(nodes)
  var finishes = List.filled(nodes.size, false), passed = List.filled(nodes.size, Size(0))
  var pending = List.filled_by(nodes.size, id => Id(id))
  while pending.pop() is some(id) {
    if finishes[id] { continue }
    finishes[id] = match nodes[id] {
      :sequence(parts) => {
        while passed[id] < parts.size and finishes[parts[passed[id]]] { passed[id] += 1 }
        passed[id] == parts.size
      }
      :choice(options) => options.any(option => finishes[option])
      :repeat(part, times) => times.least == 0 or finishes[part]
      :symbol(_) | :gap(_) => true
    }

    if finishes[id] { pending.extend(users[id]) }
  }

  finishes
}

// Returns the nodes that have each node as a part.
fn users_of(nodes: [Node]) -> List<List<Id>> {
  var users = List.filled(nodes.size, List<Id>())
  for id, node in nodes {
    match node {
      :sequence(parts) | :choice(parts) => for part in parts { users[part].push(id) }
      :repeat(part, _) => users[part].push(id)
      :symbol(_) | :gap(_) => {}
    }
  }

  users
}
