// The proof that a stop is in the right place, and lists just what could come next.
part of earley

// Whether the item is part of a reading of the root.
spec fn is_wanted(nodes: [Node], message: [u32], root: Id, item: Item) -> Bool {
  may_come(nodes, message, root, item.node, item.origin)
}

spec fn all_wanted(nodes: [Node], message: [u32], root: Id, waiting: Waiting) -> Bool {
  every part: Id {
    every item in waiters(waiting, part) { is_wanted(nodes, message, root, item) }
  }
}

spec fn is_rooted(nodes: [Node], message: [u32], root: Id, column: Column) -> Bool {
  (every item in column.items { is_wanted(nodes, message, root, item) })
    and all_wanted(nodes, message, root, column.waiting)
    and every each in column.expected {
      is_wanted(nodes, message, root, each.item)
        and is_symbol(nodes, each.symbol)
        and may_come(nodes, message, root, each.symbol, column.at)
    }
}

spec fn are_rooted(nodes: [Node], message: [u32], root: Id, earlier: [Waiting]) -> Bool {
  every waiting in earlier { all_wanted(nodes, message, root, waiting) }
}

proof fn an_awaited_part_may_come(
  nodes: [Node],
  message: [u32],
  root: Id,
  item: Item,
  at: Int,
  part: Id,
) {
  require is_wanted(nodes, message, root, item), awaits(nodes, message, item, at, part)
  claim may_come(nodes, message, root, part, at)

  prove every outer: Nesting, before: Parse {
    if comes_in(nodes, message, root, item.node, item.origin, outer)
        and is_shown_by(nodes, message, item, at, before) {
      may_come(nodes, message, root, part, at)
    }
  } by {
    prove comes_in(nodes, message, root, part, at, :within(outer, item.node, item.origin, before))
  }
}

spec fn is_foreseen(nodes: [Node], chart: [Column], node: Id, at: Int) -> Bool {
  if is_symbol(nodes, node) {
    0 <= at < chart.size and chart[at].expected.any(each => each.symbol == node)
  } else {
    has_start(chart, node, at)
  }
}

// A finished chart has foreseen every node that may come.
proof fn foresees(
  nodes: [Node],
  message: [u32],
  chart: [Column],
  earlier: [Waiting],
  last: Set<Item>,
  root: Id,
  node: Id,
  at: Int,
  nesting: Nesting,
) {
  require last.is_empty(), is_chart(nodes, message, chart, earlier, last)
  require has_start(chart, root, 0), not is_symbol(nodes, root)
  require comes_in(nodes, message, root, node, at, nesting)
  claim is_foreseen(nodes, chart, node, at)

  if nesting is :within(outer, parent, from, before) {
    foresees(nodes, message, chart, earlier, last, root, parent, from, outer)
    follows(nodes, message, chart, earlier, last, parent, before, from, at)
    if chart[at].items.keys()
          .first_where(each => stands_in(nodes, each, parent, from, part_count(before)))
        is some(item) {
      prove is_predicted(nodes, chart[at], item, node)
    }
  }
}

proof fn stop_is_exact(
  nodes: [Node],
  message: [u32],
  chart: [Column],
  earlier: [Waiting],
  last: Set<Item>,
  root: Id,
) {
  require last.is_empty(), is_chart(nodes, message, chart, earlier, last)
  require has_start(chart, root, 0), not is_symbol(nodes, root)

  at = chart.size - 1

  require is_sound(nodes, message, chart[at]), is_rooted(nodes, message, root, chart[at])

  claim not gets_past(nodes, message, root, at)
  claim has_whole(nodes, chart[at].items, root) == spans(nodes, message, root, 0, at)
  claim every node: Id {
    chart[at].expected.any(each => each.symbol == node)
      == (is_symbol(nodes, node) and may_come(nodes, message, root, node, at))
  }

  prove every node: Id, nesting: Nesting {
    if comes_in(nodes, message, root, node, at, nesting) { is_foreseen(nodes, chart, node, at) }
  } by {
    foresees(nodes, message, chart, earlier, last, root, node, at, nesting)
  }

  prove every parse: Parse {
    if node_fits(nodes, message, root, parse, 0, at) { has_whole(nodes, chart[at].items, root) }
  } by {
    follows(nodes, message, chart, earlier, last, root, parse, 0, at)
  }
}
