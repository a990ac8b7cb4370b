// The proof that every item is true, so that whatever the parser accepts does match.
part of earley

spec fn is_unlimited_repeat(nodes: [Node], node: Id) -> Bool {
  nodes.get(node) is some(:repeat(_, times)) and times.most is none
}

spec fn is_shown_by(nodes: [Node], message: [u32], item: Item, at: Int, parse: Parse) -> Bool {
  count = part_count(parse)
  is_saturated = is_unlimited_repeat(nodes, item.node) and is_enough(nodes, item.node, item.done)
  parts_fit(nodes, message, item.node, parse, item.origin, at)
    and (count == item.done or (count > item.done and is_saturated))
}

spec fn is_true(nodes: [Node], message: [u32], item: Item, at: Int) -> Bool {
  item.origin <= at and any parse: Parse { is_shown_by(nodes, message, item, at, parse) }
}

spec fn awaits(nodes: [Node], message: [u32], item: Item, at: Int, part: Id) -> Bool {
  is_true(nodes, message, item, at) and may_follow(nodes, item.node, item.done, part)
}

// Whether `next` is the item with one more part.
spec fn is_advanced(nodes: [Node], item: Item, next: Item) -> Bool {
  is_saturated = is_unlimited_repeat(nodes, item.node) and is_enough(nodes, item.node, item.done)
  next.node == item.node
    and next.origin == item.origin
    and next.done == item.done + if is_saturated { 0 } else { 1 }
}

spec fn waiters(waiting: Waiting, part: Id) -> [Item] {
  if waiting.get(part) is some(items) { items } else { [] }
}

spec fn all_await(nodes: [Node], message: [u32], waiting: Waiting, at: Int) -> Bool {
  every part: Id {
    every item in waiters(waiting, part) { awaits(nodes, message, item, at, part) }
  }
}

spec fn all_true(nodes: [Node], message: [u32], items: Set<Item>, at: Int) -> Bool {
  every item in items { is_true(nodes, message, item, at) }
}

spec fn is_sound(nodes: [Node], message: [u32], column: Column) -> Bool {
  all_true(nodes, message, column.items, column.at)
    and all_await(nodes, message, column.waiting, column.at)
    and every each in column.expected { awaits(nodes, message, each.item, column.at, each.symbol) }
    and every node in column.empty { spans(nodes, message, node, column.at, column.at) }
}

spec fn are_sound(nodes: [Node], message: [u32], earlier: [Waiting]) -> Bool {
  every at, waiting in earlier { all_await(nodes, message, waiting, at) }
}

proof fn a_start_is_true(nodes: [Node], message: [u32], item: Item) {
  require item.done == 0
  claim is_true(nodes, message, item, item.origin)

  prove is_shown_by(nodes, message, item, item.origin, :no_parts)
}

proof fn a_finished_item_spans(nodes: [Node], message: [u32], item: Item, at: Int) {
  require is_true(nodes, message, item, at), is_enough(nodes, item.node, item.done)
  claim spans(nodes, message, item.node, item.origin, at)
}

proof fn advancing_is_true(
  nodes: [Node],
  message: [u32],
  item: Item,
  part: Id,
  middle: Int,
  to: Int,
) {
  require awaits(nodes, message, item, middle, part), spans(nodes, message, part, middle, to)
  require middle <= to
  claim every next: Item {
    if is_advanced(nodes, item, next) { is_true(nodes, message, next, to) }
  }

  prove every next: Item, before: Parse, inside: Parse {
    if is_advanced(nodes, item, next)
        and is_shown_by(nodes, message, item, middle, before)
        and node_fits(nodes, message, part, inside, middle, to) {
      is_true(nodes, message, next, to)
    }
  } by {
    prove is_shown_by(nodes, message, next, to, :then(before, part, middle, inside))
  }
}
