// An Earley recognizer, which follows every reading of a message at once. So it takes any grammar,
// even one that's ambiguous, left-recursive or circular. It works on ABNF's operators as they are,
// and counts repetitions without unrolling them.
part earley_sound, earley_complete, earley_stop

import ./grammar { Id, Node }
import ./meaning {
  Nesting, Parse, comes_in, is_enough, may_come, may_follow, node_fits, part_count, parts_fit,
  spans, stands_for,
}

// Says that the first `done` parts of a node match the message from `origin` to the item's column.
pub data Item { node: Id, done: Size, origin: Size }

// An item that could go on with a symbol, and that symbol's node.
pub data Expectation { item: Item, symbol: Id }

// No reading of the message gets past its first `at` symbols. `could_end` says whether those match
// by themselves.
pub data Stop { at: Size, expected: List<Expectation>, could_end: Bool }

// Whether the stop is neither too late nor too early, and lists just the symbols that could come
// next.
pub spec fn is_exact(nodes: [Node], root: Id, message: [u32], stop: Stop) -> Bool {
  (stop.at == 0 or gets_past(nodes, message, root, stop.at - 1))
    and not gets_past(nodes, message, root, stop.at)
    and stop.could_end == spans(nodes, message, root, 0, stop.at)
    and every node: Id {
      stop.expected.any(each => each.symbol == node)
        == (is_symbol(nodes, node) and may_come(nodes, message, root, node, stop.at))
    }
}

// Whether some reading takes the message's symbol at this position, and all those before it.
spec fn gets_past(nodes: [Node], message: [u32], root: Id, at: Int) -> Bool {
  any node: Id {
    may_come(nodes, message, root, node, at) and takes(nodes, message, node, at)
  }
}

pub type Outcome = matched | stopped(Stop) | out_of_steps

// The items of one column that could go on with a node, by that node.
type Waiting = Map<Id, List<Item>>

// All that's known at one position in the message.
type Column {
  at: Size,
  items: Set<Item>,
  waiting: Waiting = Map(),
  expected: List<Expectation> = [],
  // The nodes that have matched the empty text here.
  empty: Set<Id> = Set(),
  steps: Int = 0,
}

// A waiting item stays in memory to the end, so it's charged more. Then a limit on the steps limits
// the memory too.
const steps_to_wait = 16

// Returns the outcome, and the steps that it took. It gives up soon after `max_steps`.
pub fn recognize(nodes: [Node], root: Id, message: [u32], max_steps: Size) -> (Outcome, Int) {
  require nodes.get(root) is not some(:symbol(_))
  claim if result.0 is :matched { meaning.matches(nodes, root, message) }
  claim if result.0 is :stopped(_) { not meaning.matches(nodes, root, message) }
  claim if result.0 is :stopped(stop) { is_exact(nodes, root, message, stop) }
  claim terminates

  var earlier = List<Waiting>(), steps = 0
  var column = Column { at: 0, items: Set.of([Item { node: root, done: 0, origin: 0 }]) }
  proof a_start_is_true(nodes, message, Item { node: root, done: 0, origin: 0 })
  prove comes_in(nodes, message, root, root, 0, :outermost)
  spec var chart = List<Column>()
  loop {
    invariant is_sound(nodes, message, column) and are_sound(nodes, message, earlier)
    invariant column.at == earlier.size <= message.size
    invariant is_chart(nodes, message, chart, earlier, column.items) and column.empty.is_empty()
    invariant has_start(chart + [column], root, 0)
    invariant is_rooted(nodes, message, root, column) and are_rooted(nodes, message, root, earlier)
    invariant column.at == 0 or gets_past(nodes, message, root, column.at - 1)
    decreases message.size - column.at

    is_full = column.fill(nodes, proof_only(message), proof_only(root), earlier, max_steps - steps)
    steps += column.steps
    if not is_full { return (:out_of_steps, steps) }

    items = column.scan(nodes, message, proof_only(root))
    proof chart_grows(nodes, message, chart, earlier, column, items)
    spec chart += [column]
    if items.is_empty() {
      proof finds_match(nodes, message, chart, earlier + [column.waiting], items, root)
      proof stop_is_exact(nodes, message, chart, earlier + [column.waiting], items, root)
      return (column.outcome(nodes, root, message), steps)
    }

    full = replace(edit column, Column { at: column.at + 1, items })
    earlier.push(take full.waiting)
  }
}

fn is_finished(nodes: [Node], item: Item) -> Bool {
  claim result == is_enough(nodes, item.node, item.done)

  match nodes[item.node] {
    :sequence(parts) => item.done == parts.size
    :choice(_) => item.done == 1
    :repeat(_, times) => item.done >= times.least
    :symbol(_) | :gap(_) => false
  }
}

// Returns the nodes that the item could go on with.
fn next_parts(nodes: [Node], item: Item) -> List<Id> {
  claim every part: Id {
    result.has(part) == may_follow(nodes, item.node, item.done, part)
  }

  match nodes[item.node] {
    :sequence(parts) if item.done < parts.size => [parts[item.done]]
    :choice(options) if item.done == 0 => copy options
    :repeat(part, times) if times.has_room_after(item.done) => [part]
    else => []
  }
}

// Once an endless repetition has enough, its count no longer matters. It stops there, so that items
// that differ only in their counts are merged.
fn advanced(nodes: [Node], item: Item) -> Item {
  claim is_advanced(nodes, item, result)

  is_saturated =
    nodes[item.node] is :repeat(_, times) and times.most is none and item.done >= times.least
  if is_saturated { item } else { Item { ..item, done: item.done + 1 } }
}

// Adds every item that follows from those in the column. Returns false if it runs out of steps.
fn Column.fill(
  edit self,
  nodes: [Node],
  message: ProofOnly<[u32]>,
  root: ProofOnly<Id>,
  earlier: [Waiting],
  max_steps: Int,
) -> Bool {
  proved require is_sound(nodes, message, self), are_sound(nodes, message, earlier)
  proved require @empty.is_empty()
  proved require is_rooted(nodes, message, root, self), are_rooted(nodes, message, root, earlier)
  claim is_rooted(nodes, message, root, self)
  claim is_sound(nodes, message, self) and keeps_items(old @items, @items) and @at == old @at
  claim if result { is_filled(nodes, earlier, self) }

  var next = 0
  while next < @items.size {
    invariant every index in 0..next { is_handled(nodes, earlier, self, @items.keys()[index]) }
    decreases max(max_steps - @steps, 0)

    if @steps >= max_steps { return false }
    item = @items.key_at(next)
    spec before = self
    @handle(nodes, message, root, earlier, item)
    prove every index in 0..next { is_handled(nodes, earlier, self, @items.keys()[index]) } by {
      handled_stays(nodes, earlier, before, self, before.items.keys()[index])
    }

    next += 1
  }

  true
}

fn Column.handle(
  edit self,
  nodes: [Node],
  message: ProofOnly<[u32]>,
  root: ProofOnly<Id>,
  earlier: [Waiting],
  item: Item,
) {
  proved require is_sound(nodes, message, self), are_sound(nodes, message, earlier)
  proved require is_true(nodes, message, item, @at), passes_empties(nodes, self)
  proved require is_rooted(nodes, message, root, self), are_rooted(nodes, message, root, earlier)
  proved require is_wanted(nodes, message, root, item)
  claim is_rooted(nodes, message, root, self)
  claim is_sound(nodes, message, self) and keeps(old self, self) and @steps > old @steps
  claim is_handled(nodes, earlier, self, item) and passes_empties(nodes, self)

  parts = next_parts(nodes, item)
  for index, part in parts {
    invariant is_sound(nodes, message, self) and keeps(old self, self) and @steps >= old @steps
    invariant passes_empties(nodes, self)
    invariant every done in parts[..index] { is_predicted(nodes, self, item, done) }

    @predict(nodes, message, root, item, part)
  }

  if is_finished(nodes, item) { @complete(nodes, message, root, earlier, item) }
  @steps += 1
}

fn Column.predict(
  edit self,
  nodes: [Node],
  message: ProofOnly<[u32]>,
  root: ProofOnly<Id>,
  item: Item,
  part: Id,
) {
  proved require is_sound(nodes, message, self), awaits(nodes, message, item, @at, part)
  proved require passes_empties(nodes, self)
  proved require is_rooted(nodes, message, root, self), is_wanted(nodes, message, root, item)
  claim is_rooted(nodes, message, root, self)
  claim is_sound(nodes, message, self) and keeps(old self, self) and @steps >= old @steps
  claim is_predicted(nodes, self, item, part) and passes_empties(nodes, self)

  proof an_awaited_part_may_come(nodes, message, root, item, @at, part)
  if nodes[part] is :symbol(_) {
    @expected.push(Expectation { item, symbol: part })
    @steps += 1
    return
  }

  @waiting.get_or_insert(part, []).push(item)
  @items.add(Item { node: part, done: 0, origin: @at })
  proof a_start_is_true(nodes, message, Item { node: part, done: 0, origin: @at })
  @steps += steps_to_wait

  // The part may have matched the empty text before this item came to wait for it.
  if @empty.has(part) {
    proof advancing_is_true(nodes, message, item, part, @at, @at)
    @items.add(past_empty(nodes, item))
  }
}

fn Column.complete(
  edit self,
  nodes: [Node],
  message: ProofOnly<[u32]>,
  root: ProofOnly<Id>,
  earlier: [Waiting],
  item: Item,
) {
  proved require is_sound(nodes, message, self), are_sound(nodes, message, earlier)
  proved require is_true(nodes, message, item, @at), is_enough(nodes, item.node, item.done)
  proved require passes_empties(nodes, self)
  proved require is_rooted(nodes, message, root, self), are_rooted(nodes, message, root, earlier)
  claim is_rooted(nodes, message, root, self)
  claim is_sound(nodes, message, self) and keeps(old self, self) and @steps >= old @steps
  claim is_completed(nodes, earlier, self, item) and passes_empties(nodes, self)

  proof a_finished_item_spans(nodes, message, item, @at)

  if item.origin < @at {
    parents = earlier[item.origin].get(item.node) else return
    prove parents == waiters(earlier[item.origin], item.node)
    for index, parent in parents {
      invariant all_true(nodes, message, @items, @at) and keeps_items(old @items, @items)
      invariant every done in parents[..index] { has_advanced(nodes, @items, done) }

      proof advancing_is_true(nodes, message, parent, item.node, item.origin, @at)
      @items.add(advanced(nodes, parent))
    }

    @steps += parents.size
  } else if @empty.add(item.node) {
    parents = @waiting.get(item.node) else return
    prove parents == waiters(@waiting, item.node)
    for index, parent in parents {
      invariant all_true(nodes, message, @items, @at) and keeps_items(old @items, @items)
      invariant every done in parents[..index] { has_passed_empty(nodes, @items, done) }

      proof advancing_is_true(nodes, message, parent, item.node, @at, @at)
      @items.add(past_empty(nodes, parent))
    }
  }
}

// A repetition that has enough gains nothing from an empty part, and would only count up to its
// limit.
fn past_empty(nodes: [Node], item: Item) -> Item {
  if is_finished(nodes, item) { item } else { advanced(nodes, item) }
}

// Returns the items that start the next column.
fn Column.scan(self, nodes: [Node], message: [u32], root: ProofOnly<Id>) -> Set<Item> {
  proved require is_sound(nodes, message, self), is_rooted(nodes, message, root, self)
  claim every item in result { is_wanted(nodes, message, root, item) }
  claim result.is_empty() or gets_past(nodes, message, root, @at)
  claim all_true(nodes, message, result, @at + 1)
  claim is_scanned(nodes, message, self, result)
  claim result.is_empty() or @at < message.size

  var items = Set<Item>()
  code = message.get(@at) else return items
  for expectation in @expected {
    if nodes[expectation.symbol] is :symbol(symbol) and symbol.accepts(code) {
      proof advancing_is_true(nodes, message, expectation.item, expectation.symbol, @at, @at + 1)
      items.add(advanced(nodes, expectation.item))
    }
  }

  items
}

// Returns the outcome, given that this is the last column.
fn Column.outcome(self, nodes: [Node], root: Id, message: [u32]) -> Outcome {
  proved require is_sound(nodes, message, self)
  claim if result is :matched { meaning.matches(nodes, root, message) }
  claim if result is :stopped(_) and @at == message.size { not has_whole(nodes, @items, root) }
  claim if result is :stopped(stop) {
    stop.at == @at
      and stop.expected == @expected
      and stop.could_end == has_whole(nodes, @items, root)
  }

  could_end =
    @items.any(item => item.node == root and item.origin == 0 and is_finished(nodes, item))
  if could_end and @at == message.size { return :matched }
  :stopped(Stop { at: @at, expected: @expected, could_end })
}
