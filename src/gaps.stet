// Finds what a rule relies on that isn't defined.
import ./grammar { Gap, Id, Node }
import ./meaning { Route, leads_to_gap, refers_to, relies_on_gap }

// Returns the gaps that the root leads to, and how many nodes it visited.
pub fn reached_from(nodes: [Node], root: Id) -> (List<Gap>, Size) {
  claim result.0.is_empty() == not relies_on_gap(nodes, root)
  claim terminates

  var gaps = List<Gap>(), is_seen = List.filled(nodes.size, false), visits: Size = 0
  var pending: List<Id> = [root]
  while not pending.is_empty() {
    invariant is_seen.size == nodes.size and is_found(is_seen, pending, root)
    invariant is_closed(nodes, is_seen, pending)
    invariant every id in pending {
      if relies_on_gap(nodes, id) { relies_on_gap(nodes, root) }
    }

    decreases (is_seen.count(seen => not seen), pending.size)

    id = pending.remove(pending.size - 1)
    if is_seen[id] { continue }
    is_seen[id] = true
    visits += 1
    proof relies_through(nodes, id)
    match nodes[id] {
      :sequence(parts) | :choice(parts) => pending.extend(parts.reversed())
      :repeat(part, _) => pending.push(part)
      :gap(gap) => gaps.push(gap)
      :symbol(_) => {}
    }
  }

  prove if gaps.is_empty() {
    every route: Route { not leads_to_gap(nodes, root, route) }
  } by {
    prove every route: Route { not leads_to_gap(nodes, root, route) } by {
      stays_inside(nodes, is_seen, root, route)
    }
  }

  (gaps, visits)
}

spec fn is_found(is_seen: [Bool], pending: [Id], id: Id) -> Bool {
  is_seen.get(id) == true or pending.has(id)
}

spec fn is_closed(nodes: [Node], is_seen: [Bool], pending: [Id]) -> Bool {
  every id: Id, part: Id {
    if is_seen.get(id) == true and refers_to(nodes, id, part) { is_found(is_seen, pending, part) }
  }
}

spec fn has_no_gap(nodes: [Node], is_seen: [Bool]) -> Bool {
  every id, seen in is_seen { not (seen and nodes.get(id) is some(:gap(_))) }
}

pub proof fn relies_through(nodes: [Node], id: Id) {
  claim if nodes.get(id) is some(:gap(_)) { relies_on_gap(nodes, id) }
  claim every part: Id {
    if refers_to(nodes, id, part) and relies_on_gap(nodes, part) { relies_on_gap(nodes, id) }
  }

  prove if nodes.get(id) is some(:gap(_)) { leads_to_gap(nodes, id, :here) }
  prove every part: Id, rest: Route {
    if refers_to(nodes, id, part) and leads_to_gap(nodes, part, rest) { relies_on_gap(nodes, id) }
  } by {
    prove leads_to_gap(nodes, id, :through(part, rest))
  }
}

proof fn stays_inside(nodes: [Node], is_seen: [Bool], id: Id, route: Route) {
  require is_closed(nodes, is_seen, []), has_no_gap(nodes, is_seen), is_seen.get(id) == true
  claim not leads_to_gap(nodes, id, route)

  if route is :through(part, rest) and refers_to(nodes, id, part) {
    stays_inside(nodes, is_seen, part, rest)
  }
}
