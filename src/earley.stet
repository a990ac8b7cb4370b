// An Earley recognizer, which follows every reading of a message at once. So it takes any grammar,
// even one that's ambiguous, left-recursive or circular. It works on ABNF's operators as they are,
// and counts repetitions without unrolling them.
import ./grammar { Id, Node }

// Says that the first `done` parts of a node match the message from `origin` to the item's column.
pub data Item { node: Id, done: Size, origin: Size }

// An item that could go on with a symbol, and that symbol's node.
pub data Expectation { item: Item, symbol: Id }

// No reading of the message gets past its first `at` symbols. `could_end` says whether those match
// by themselves.
pub data Stop { at: Size, expected: List<Expectation>, could_end: Bool }

pub type Outcome = matched | stopped(Stop) | out_of_steps

// The items of one column that could go on with a node, by that node.
type Waiting = Map<Id, List<Item>>

// All that's known at one position in the message.
type Column {
  at: Size,
  items: Set<Item>,
  waiting: Waiting = Map(),
  expected: List<Expectation> = [],
  // The nodes that have matched the empty text here.
  empty: Set<Id> = Set(),
  steps: Int = 0,
}

// A waiting item stays in memory to the end, so it's charged more. Then a limit on the steps limits
// the memory too.
const steps_to_wait = 16

// Returns the outcome, and the steps that it took. It gives up soon after `max_steps`.
pub fn recognize(nodes: [Node], root: Id, message: [u32], max_steps: Size) -> (Outcome, Int) {
  var earlier = List<Waiting>(), steps = 0
  var column = Column { at: 0, items: Set.of([Item { node: root, done: 0, origin: 0 }]) }
  loop {
    is_full = column.fill(nodes, earlier, max_steps - steps)
    steps += column.steps
    if not is_full { return (:out_of_steps, steps) }

    items = if message.get(column.at) is some(code) {
      column.scan(nodes, code)
    } else {
      Set<Item>()
    }

    if items.is_empty() { return (column.outcome(nodes, root, message.size), steps) }
    full = replace(edit column, Column { at: column.at + 1, items })
    earlier.push(take full.waiting)
  }
}

fn is_finished(nodes: [Node], item: Item) -> Bool {
  match nodes[item.node] {
    :sequence(parts) => item.done == parts.size
    :choice(_) => item.done == 1
    :repeat(_, times) => item.done >= times.least
    :symbol(_) | :gap(_) => false
  }
}

// Returns the nodes that the item could go on with.
fn next_parts(nodes: [Node], item: Item) -> List<Id> {
  match nodes[item.node] {
    :sequence(parts) if item.done < parts.size => [parts[item.done]]
    :choice(options) if item.done == 0 => copy options
    :repeat(part, times) if times.has_room_after(item.done) => [part]
    else => []
  }
}

// Once an endless repetition has enough, its count no longer matters. It stops there, so that items
// that differ only in their counts are merged.
fn advanced(nodes: [Node], item: Item) -> Item {
  is_saturated =
    nodes[item.node] is :repeat(_, times) and times.most is none and item.done >= times.least
  if is_saturated { item } else { Item { ..item, done: item.done + 1 } }
}

// Adds every item that follows from those in the column. Returns false if it runs out of steps.
fn Column.fill(edit self, nodes: [Node], earlier: [Waiting], max_steps: Int) -> Bool {
  var next = 0
  while next < @items.size {
    if @steps >= max_steps { return false }
    item = @items.key_at(next)
    for part in next_parts(nodes, item) { @predict(nodes, item, part) }
    if is_finished(nodes, item) { @complete(nodes, earlier, item) }
    @steps += 1
    next += 1
  }

  true
}

fn Column.predict(edit self, nodes: [Node], item: Item, part: Id) {
  if nodes[part] is :symbol(_) {
    @expected.push(Expectation { item, symbol: part })
    @steps += 1
    return
  }

  @waiting.get_or_insert(part, []).push(item)
  @items.add(Item { node: part, done: 0, origin: @at })
  @steps += steps_to_wait

  // The part may have matched the empty text before this item came to wait for it.
  if @empty.has(part) { @items.add(past_empty(nodes, item)) }
}

fn Column.complete(edit self, nodes: [Node], earlier: [Waiting], item: Item) {
  if item.origin < @at {
    parents = earlier[item.origin].get(item.node) else return
    for parent in parents { @items.add(advanced(nodes, parent)) }
    @steps += parents.size
  } else if @empty.add(item.node) {
    parents = @waiting.get(item.node) else return
    for parent in parents { @items.add(past_empty(nodes, parent)) }
  }
}

// A repetition that has enough gains nothing from an empty part, and would only count up to its
// limit.
fn past_empty(nodes: [Node], item: Item) -> Item {
  if is_finished(nodes, item) { item } else { advanced(nodes, item) }
}

// Returns the items that start the next column, if this is the next symbol.
fn Column.scan(self, nodes: [Node], code: u32) -> Set<Item> {
  var items = Set<Item>()
  for expectation in @expected {
    if nodes[expectation.symbol] is :symbol(symbol) and symbol.accepts(code) {
      items.add(advanced(nodes, expectation.item))
    }
  }

  items
}

// Returns the outcome, given that this is the last column.
fn Column.outcome(self, nodes: [Node], root: Id, message_size: Size) -> Outcome {
  could_end =
    @items.any(item => item.node == root and item.origin == 0 and is_finished(nodes, item))
  if could_end and @at == message_size { return :matched }
  :stopped(Stop { at: @at, expected: @expected, could_end })
}
