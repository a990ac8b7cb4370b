// An Earley recognizer, which follows every reading of a message at once. So it takes any grammar,
// even one that's ambiguous, left-recursive or circular. It works on ABNF's operators as they are,
// and counts repetitions without unrolling them.
part earley_sound

import ./grammar { Id, Node }
import ./meaning {
  Parse, is_enough, may_follow, node_fits, part_count, parts_fit, spans, stands_for,
}

// Says that the first `done` parts of a node match the message from `origin` to the item's column.
pub data Item { node: Id, done: Size, origin: Size }

// An item that could go on with a symbol, and that symbol's node.
pub data Expectation { item: Item, symbol: Id }

// No reading of the message gets past its first `at` symbols. `could_end` says whether those match
// by themselves.
pub data Stop { at: Size, expected: List<Expectation>, could_end: Bool }

pub type Outcome = matched | stopped(Stop) | out_of_steps

// The items of one column that could go on with a node, by that node.
type Waiting = Map<Id, List<Item>>

// All that's known at one position in the message.
type Column {
  at: Size,
  items: Set<Item>,
  waiting: Waiting = Map(),
  expected: List<Expectation> = [],
  // The nodes that have matched the empty text here.
  empty: Set<Id> = Set(),
  steps: Int = 0,
}

// A waiting item stays in memory to the end, so it's charged more. Then a limit on the steps limits
// the memory too.
const steps_to_wait = 16

// Returns the outcome, and the steps that it took. It gives up soon after `max_steps`.
pub fn recognize(nodes: [Node], root: Id, message: [u32], max_steps: Size) -> (Outcome, Int) {
  claim if result.0 is :matched { meaning.matches(nodes, root, message) }
  claim terminates

  var earlier = List<Waiting>(), steps = 0
  var column = Column { at: 0, items: Set.of([Item { node: root, done: 0, origin: 0 }]) }
  proof a_start_is_true(nodes, message, Item { node: root, done: 0, origin: 0 })
  loop {
    invariant is_sound(nodes, message, column) and are_sound(nodes, message, earlier)
    invariant column.at == earlier.size <= message.size
    decreases message.size - column.at

    is_full = column.fill(nodes, proof_only(message), earlier, max_steps - steps)
    steps += column.steps
    if not is_full { return (:out_of_steps, steps) }

    items = column.scan(nodes, message)
    if items.is_empty() { return (column.outcome(nodes, root, message), steps) }
    full = replace(edit column, Column { at: column.at + 1, items })
    earlier.push(take full.waiting)
  }
}

fn is_finished(nodes: [Node], item: Item) -> Bool {
  claim result == is_enough(nodes, item.node, item.done)

  match nodes[item.node] {
    :sequence(parts) => item.done == parts.size
    :choice(_) => item.done == 1
    :repeat(_, times) => item.done >= times.least
    :symbol(_) | :gap(_) => false
  }
}

// Returns the nodes that the item could go on with.
fn next_parts(nodes: [Node], item: Item) -> List<Id> {
  claim every part: Id {
    result.has(part) == may_follow(nodes, item.node, item.done, part)
  }

  match nodes[item.node] {
    :sequence(parts) if item.done < parts.size => [parts[item.done]]
    :choice(options) if item.done == 0 => copy options
    :repeat(part, times) if times.has_room_after(item.done) => [part]
    else => []
  }
}

// Once an endless repetition has enough, its count no longer matters. It stops there, so that items
// that differ only in their counts are merged.
fn advanced(nodes: [Node], item: Item) -> Item {
  claim is_advanced(nodes, item, result)

  is_saturated =
    nodes[item.node] is :repeat(_, times) and times.most is none and item.done >= times.least
  if is_saturated { item } else { Item { ..item, done: item.done + 1 } }
}

// Adds every item that follows from those in the column. Returns false if it runs out of steps.
fn Column.fill(
  edit self,
  nodes: [Node],
  message: ProofOnly<[u32]>,
  earlier: [Waiting],
  max_steps: Int,
) -> Bool {
  proved require is_sound(nodes, message, self), are_sound(nodes, message, earlier)
  claim is_sound(nodes, message, self) and @at == old @at

  var next = 0
  while next < @items.size {
    invariant is_sound(nodes, message, self) and @at == old @at
    decreases max(max_steps - @steps, 0)

    if @steps >= max_steps { return false }
    item = @items.key_at(next)
    spec steps_before = @steps
    for part in next_parts(nodes, item) {
      invariant is_sound(nodes, message, self) and @at == old @at and @steps >= steps_before

      @predict(nodes, message, item, part)
    }

    if is_finished(nodes, item) { @complete(nodes, message, earlier, item) }
    @steps += 1
    next += 1
  }

  true
}

fn Column.predict(edit self, nodes: [Node], message: ProofOnly<[u32]>, item: Item, part: Id) {
  proved require is_sound(nodes, message, self), awaits(nodes, message, item, @at, part)
  claim is_sound(nodes, message, self) and @at == old @at and @steps >= old @steps

  if nodes[part] is :symbol(_) {
    @expected.push(Expectation { item, symbol: part })
    @steps += 1
    return
  }

  @waiting.get_or_insert(part, []).push(item)
  @items.add(Item { node: part, done: 0, origin: @at })
  proof a_start_is_true(nodes, message, Item { node: part, done: 0, origin: @at })
  @steps += steps_to_wait

  // The part may have matched the empty text before this item came to wait for it.
  if @empty.has(part) {
    proof advancing_is_true(nodes, message, item, part, @at, @at)
    @items.add(past_empty(nodes, item))
  }
}

fn Column.complete(
  edit self,
  nodes: [Node],
  message: ProofOnly<[u32]>,
  earlier: [Waiting],
  item: Item,
) {
  proved require is_sound(nodes, message, self), are_sound(nodes, message, earlier)
  proved require is_true(nodes, message, item, @at), is_enough(nodes, item.node, item.done)
  claim is_sound(nodes, message, self) and @at == old @at and @steps >= old @steps

  proof a_finished_item_spans(nodes, message, item, @at)

  if item.origin < @at {
    parents = earlier[item.origin].get(item.node) else return
    prove parents == waiters(earlier[item.origin], item.node)
    for parent in parents {
      invariant all_true(nodes, message, @items, @at)

      proof advancing_is_true(nodes, message, parent, item.node, item.origin, @at)
      @items.add(advanced(nodes, parent))
    }

    @steps += parents.size
  } else if @empty.add(item.node) {
    parents = @waiting.get(item.node) else return
    prove parents == waiters(@waiting, item.node)
    for parent in parents {
      invariant all_true(nodes, message, @items, @at)

      proof advancing_is_true(nodes, message, parent, item.node, @at, @at)
      @items.add(past_empty(nodes, parent))
    }
  }
}

// A repetition that has enough gains nothing from an empty part, and would only count up to its
// limit.
fn past_empty(nodes: [Node], item: Item) -> Item {
  if is_finished(nodes, item) { item } else { advanced(nodes, item) }
}

// Returns the items that start the next column.
fn Column.scan(self, nodes: [Node], message: [u32]) -> Set<Item> {
  proved require is_sound(nodes, message, self)
  claim all_true(nodes, message, result, @at + 1)
  claim result.is_empty() or @at < message.size

  var items = Set<Item>()
  code = message.get(@at) else return items
  for expectation in @expected {
    invariant all_true(nodes, message, items, @at + 1)

    if nodes[expectation.symbol] is :symbol(symbol) and symbol.accepts(code) {
      proof a_symbol_spans(nodes, message, expectation.symbol, @at)
      proof advancing_is_true(nodes, message, expectation.item, expectation.symbol, @at, @at + 1)
      items.add(advanced(nodes, expectation.item))
    }
  }

  items
}

// Returns the outcome, given that this is the last column.
fn Column.outcome(self, nodes: [Node], root: Id, message: [u32]) -> Outcome {
  proved require is_sound(nodes, message, self)
  claim if result is :matched { meaning.matches(nodes, root, message) }

  prove every item in @items {
    if is_enough(nodes, item.node, item.done) { spans(nodes, message, item.node, item.origin, @at) }
  } by {
    a_finished_item_spans(nodes, message, item, @at)
  }

  could_end =
    @items.any(item => item.node == root and item.origin == 0 and is_finished(nodes, item))
  if could_end and @at == message.size { return :matched }
  :stopped(Stop { at: @at, expected: @expected, could_end })
}
