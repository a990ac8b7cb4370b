// The proof that no item is missed, so that whatever the parser rejects doesn't match.
part of earley

spec fn is_symbol(nodes: [Node], node: Id) -> Bool { nodes.get(node) is some(:symbol(_)) }

spec fn has_advanced(nodes: [Node], items: Set<Item>, item: Item) -> Bool {
  any next in items { is_advanced(nodes, item, next) }
}

spec fn has_passed_empty(nodes: [Node], items: Set<Item>, item: Item) -> Bool {
  if is_enough(nodes, item.node, item.done) {
    items.has(item)
  } else {
    has_advanced(nodes, items, item)
  }
}

spec fn is_predicted(nodes: [Node], column: Column, item: Item, part: Id) -> Bool {
  if is_symbol(nodes, part) {
    column.expected.has(Expectation { item, symbol: part })
  } else {
    waiters(column.waiting, part).has(item)
      and column.items.has(Item { node: part, done: 0, origin: column.at })
  }
}

spec fn is_completed(nodes: [Node], earlier: [Waiting], column: Column, item: Item) -> Bool {
  if item.origin >= column.at { return column.empty.has(item.node) }
  item.origin < earlier.size and every parent in waiters(earlier[item.origin], item.node) {
    has_advanced(nodes, column.items, parent)
  }
}

spec fn is_handled(nodes: [Node], earlier: [Waiting], column: Column, item: Item) -> Bool {
  (every part: Id {
    if may_follow(nodes, item.node, item.done, part) { is_predicted(nodes, column, item, part) }
  }) and (not is_enough(nodes, item.node, item.done) or is_completed(nodes, earlier, column, item))
}

spec fn passes_empties(nodes: [Node], column: Column) -> Bool {
  every node in column.empty {
    every parent in waiters(column.waiting, node) { has_passed_empty(nodes, column.items, parent) }
  }
}

spec fn is_filled(nodes: [Node], earlier: [Waiting], column: Column) -> Bool {
  passes_empties(nodes, column)
    and every item in column.items { is_handled(nodes, earlier, column, item) }
}

spec fn keeps_items(before: Set<Item>, after: Set<Item>) -> Bool {
  before.keys().is_prefix_of(after.keys()) and every item in before { after.has(item) }
}

// Whether `after` has all that `before` has.
spec fn keeps(before: Column, after: Column) -> Bool {
  before.at == after.at
    and keeps_items(before.items, after.items)
    and (every each in before.expected { after.expected.has(each) })
    and (every node in before.empty { after.empty.has(node) })
    and every part: Id {
      every item in waiters(before.waiting, part) { waiters(after.waiting, part).has(item) }
    }
}

spec fn takes(nodes: [Node], message: [u32], node: Id, at: Int) -> Bool {
  0 <= at < message.size
    and nodes.get(node) is some(:symbol(symbol))
    and stands_for(symbol, message[at])
}

spec fn is_scanned(nodes: [Node], message: [u32], column: Column, next: Set<Item>) -> Bool {
  every each in column.expected {
    if takes(nodes, message, each.symbol, column.at) { has_advanced(nodes, next, each.item) }
  }
}

// Whether these are the first columns of the chart, and `next` has the items that follow them.
spec fn is_chart(
  nodes: [Node],
  message: [u32],
  chart: [Column],
  earlier: [Waiting],
  next: Set<Item>,
) -> Bool {
  chart.size == earlier.size and every at, column in chart {
    column.at == at
      and identical(earlier[at], column.waiting)
      and is_filled(nodes, earlier, column)
      and is_scanned(
        nodes,
        message,
        column,
        if at + 1 < chart.size { chart[at + 1].items } else { next },
      )
  }
}

// An item may have fewer parts than a parse, since a repetition that has enough may stop counting.
spec fn stands_in(nodes: [Node], item: Item, node: Id, origin: Int, count: Int) -> Bool {
  is_repeat = nodes.get(node) is some(:repeat(..))
  item.node == node
    and item.origin == origin
    and (item.done == count
      or (is_repeat and item.done < count and is_enough(nodes, node, item.done)))
}

spec fn has_start(chart: [Column], node: Id, at: Int) -> Bool {
  0 <= at < chart.size
    and any item in chart[at].items { item.node == node and item.done == 0 and item.origin == at }
}

spec fn has_reached(
  nodes: [Node],
  chart: [Column],
  node: Id,
  from: Int,
  to: Int,
  count: Int,
) -> Bool {
  0 <= from <= to < chart.size
    and any item in chart[to].items { stands_in(nodes, item, node, from, count) }
}

proof fn handled_stays(
  nodes: [Node],
  earlier: [Waiting],
  before: Column,
  after: Column,
  item: Item,
) {
  require keeps(before, after), is_handled(nodes, earlier, before, item)
  claim is_handled(nodes, earlier, after, item)
}

proof fn chart_grows(
  nodes: [Node],
  message: [u32],
  chart: [Column],
  earlier: [Waiting],
  column: Column,
  next: Set<Item>,
) {
  require is_chart(nodes, message, chart, earlier, column.items), column.at == chart.size
  require is_filled(nodes, earlier, column), is_scanned(nodes, message, column, next)
  claim is_chart(nodes, message, chart + [column], earlier + [column.waiting], next)
}

proof fn follows_symbol(
  nodes: [Node],
  message: [u32],
  chart: [Column],
  earlier: [Waiting],
  last: Set<Item>,
  item: Item,
  part: Id,
  at: Int,
) {
  require last.is_empty(), is_chart(nodes, message, chart, earlier, last)
  require 0 <= at < chart.size, chart[at].items.has(item)
  require may_follow(nodes, item.node, item.done, part), takes(nodes, message, part, at)
  claim at + 1 < chart.size and has_advanced(nodes, chart[at + 1].items, item)
}

proof fn follows_part(
  nodes: [Node],
  message: [u32],
  chart: [Column],
  earlier: [Waiting],
  last: Set<Item>,
  item: Item,
  part: Id,
  middle: Int,
  to: Int,
  count: Int,
) {
  require is_chart(nodes, message, chart, earlier, last)
  require has_reached(nodes, chart, part, middle, to, count), is_enough(nodes, part, count)
  require waiters(chart[middle].waiting, part).has(item)
  claim has_advanced(nodes, chart[to].items, item) or has_passed_empty(nodes, chart[to].items, item)
}

// A finished chart follows every parse of a node that it predicted.
proof fn follows(
  nodes: [Node],
  message: [u32],
  chart: [Column],
  earlier: [Waiting],
  last: Set<Item>,
  node: Id,
  parse: Parse,
  from: Int,
  to: Int,
) {
  require last.is_empty(), is_chart(nodes, message, chart, earlier, last)
  require has_start(chart, node, from), parts_fit(nodes, message, node, parse, from, to)
  claim has_reached(nodes, chart, node, from, to, part_count(parse))

  if parse is :then(before, part, middle, inside) {
    follows(nodes, message, chart, earlier, last, node, before, from, middle)
    if chart[middle].items.keys()
          .first_where(each => stands_in(nodes, each, node, from, part_count(before)))
        is some(item) {
      prove may_follow(nodes, node, item.done, part)
      prove is_predicted(nodes, chart[middle], item, part)
      if is_symbol(nodes, part) {
        follows_symbol(nodes, message, chart, earlier, last, item, part, middle)
      } else {
        follows(nodes, message, chart, earlier, last, part, inside, middle, to)
        follows_part(
          nodes,
          message,
          chart,
          earlier,
          last,
          item,
          part,
          middle,
          to,
          part_count(inside),
        )
      }
    }
  }
}

proof fn finds_match(
  nodes: [Node],
  message: [u32],
  chart: [Column],
  earlier: [Waiting],
  last: Set<Item>,
  root: Id,
) {
  require last.is_empty(), is_chart(nodes, message, chart, earlier, last)
  require has_start(chart, root, 0), not is_symbol(nodes, root)
  claim if meaning.matches(nodes, root, message) { has_match(nodes, chart, root, message.size) }

  prove every parse: Parse {
    if node_fits(nodes, message, root, parse, 0, message.size) {
      has_match(nodes, chart, root, message.size)
    }
  } by {
    follows(nodes, message, chart, earlier, last, root, parse, 0, message.size)
  }
}

spec fn has_match(nodes: [Node], chart: [Column], root: Id, at: Int) -> Bool {
  0 <= at < chart.size and has_whole(nodes, chart[at].items, root)
}

spec fn has_whole(nodes: [Node], items: Set<Item>, root: Id) -> Bool {
  any item in items {
    item.node == root and item.origin == 0 and is_enough(nodes, root, item.done)
  }
}
