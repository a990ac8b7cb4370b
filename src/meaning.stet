// What it means for a message to match a rule, as RFC 5234 has it. The parser is proved against
// this.
import ./grammar { Id, Node, Symbol }

// How a node's parts cover a stretch of the message. `then(before, part, middle, inside)` says that
// `before` covers it up to `middle`, and that `part` covers the rest, as `inside` says.
pub spec type Parse = no_parts | then(Parse, Id, Int, Parse)

// Whether the whole message matches the node.
pub spec fn matches(nodes: [Node], node: Id, message: [u32]) -> Bool {
  spans(nodes, message, node, 0, message.size)
}

pub spec fn spans(nodes: [Node], message: [u32], node: Id, from: Int, to: Int) -> Bool {
  any parse: Parse { node_fits(nodes, message, node, parse, from, to) }
}

pub spec fn node_fits(
  nodes: [Node],
  message: [u32],
  node: Id,
  parse: Parse,
  from: Int,
  to: Int,
) -> Bool {
  if nodes.get(node) is some(:symbol(symbol)) {
    0 <= from < message.size and to == from + 1 and stands_for(symbol, message[from])
  } else {
    is_enough(nodes, node, part_count(parse)) and parts_fit(nodes, message, node, parse, from, to)
  }
}

pub spec fn parts_fit(
  nodes: [Node],
  message: [u32],
  node: Id,
  parse: Parse,
  from: Int,
  to: Int,
) -> Bool {
  match parse {
    :no_parts => from == to
    :then(before, part, middle, inside) => {
      parts_fit(nodes, message, node, before, from, middle)
        and may_follow(nodes, node, part_count(before), part)
        and node_fits(nodes, message, part, inside, middle, to)
    }
  }
}

pub spec fn part_count(parse: Parse) -> Int {
  claim result >= 0

  match parse {
    :no_parts => 0
    :then(before, _, _, _) => part_count(before) + 1
  }
}

// Whether `part` may come after `count` parts of the node.
pub spec fn may_follow(nodes: [Node], node: Id, count: Int, part: Id) -> Bool {
  match nodes.get(node) {
    some(:sequence(parts)) => parts.get(count) == part
    some(:choice(options)) => count == 0 and options.has(part)
    some(:repeat(repeated, times)) =>
      part == repeated and not (times.most is some(most) and count >= most)
    else => false
  }
}

// Whether the node may end after `count` parts.
pub spec fn is_enough(nodes: [Node], node: Id, count: Int) -> Bool {
  match nodes.get(node) {
    some(:sequence(parts)) => count == parts.size
    some(:choice(_)) => count == 1
    some(:repeat(_, times)) => count >= times.least
    else => false
  }
}

pub spec fn stands_for(symbol: Symbol, code: Int) -> Bool {
  is_capital = 0x41 <= code <= 0x5a
  is_small = 0x61 <= code <= 0x7a
  symbol.low <= code <= symbol.high
    or (symbol.case is :any_case and is_capital and symbol.low <= code + 32 <= symbol.high)
    or (symbol.case is :any_case and is_small and symbol.low <= code - 32 <= symbol.high)
}

// The unfinished nodes that a reading is inside. `within(outer, parent, from, before)` says that
// `parent` began at `from`, as `outer` says, and has come this far, as `before` says.
pub spec type Nesting = outermost | within(Nesting, Id, Int, Parse)

// Whether some reading of the root takes the first `at` symbols, and could go on with this node.
// It doesn't ask whether that reading can be finished.
pub spec fn may_come(nodes: [Node], message: [u32], root: Id, node: Id, at: Int) -> Bool {
  any nesting: Nesting { comes_in(nodes, message, root, node, at, nesting) }
}

pub spec fn comes_in(
  nodes: [Node],
  message: [u32],
  root: Id,
  node: Id,
  at: Int,
  nesting: Nesting,
) -> Bool {
  match nesting {
    :outermost => node == root and at == 0
    :within(outer, parent, from, before) => {
      comes_in(nodes, message, root, parent, from, outer)
        and parts_fit(nodes, message, parent, before, from, at)
        and may_follow(nodes, parent, part_count(before), node)
    }
  }
}

// The parts to follow, one after another, to get from a node to a gap.
pub spec type Route = here | through(Id, Route)

// Whether the node is a gap, or refers to one by way of any number of others.
pub spec fn relies_on_gap(nodes: [Node], node: Id) -> Bool {
  any route: Route { leads_to_gap(nodes, node, route) }
}

pub spec fn leads_to_gap(nodes: [Node], node: Id, route: Route) -> Bool {
  match route {
    :here => nodes.get(node) is some(:gap(_))
    :through(part, rest) => refers_to(nodes, node, part) and leads_to_gap(nodes, part, rest)
  }
}

pub spec fn refers_to(nodes: [Node], node: Id, part: Id) -> Bool {
  match nodes.get(node) {
    some(:sequence(parts)) | some(:choice(parts)) => parts.has(part)
    some(:repeat(repeated, _)) => part == repeated
    else => false
  }
}

pub spec data Depth { levels: Int }

// Whether some way through the node comes to an end. A gap is taken to.
pub spec fn can_finish(nodes: [Node], node: Id) -> Bool {
  any depth: Depth { finishes_within(nodes, node, depth.levels) }
}

pub spec fn finishes_within(nodes: [Node], node: Id, depth: Int) -> Bool {
  depth > 0 and match nodes.get(node) {
    some(:sequence(parts)) => every part in parts { finishes_within(nodes, part, depth - 1) }
    some(:choice(options)) => any option in options { finishes_within(nodes, option, depth - 1) }
    some(:repeat(part, times)) => times.least == 0 or finishes_within(nodes, part, depth - 1)
    some(:symbol(_) | :gap(_)) => true
    none => false
  }
}
