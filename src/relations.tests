test "a dependency relates both ways, and a shared one doesn't relate its users" {
  (db, api, web, reports) = (0, 1, 2, 3)
  relations = Relations([[], [db], [api], [db]])
  expect relations.are_related(web, db) and relations.are_related(db, web)
  expect relations.are_related(reports, reports)
  expect not relations.are_related(reports, api) and not relations.are_related(web, reports)
}

type SystemNumber = Int where 0 <= it < 6

test "systems are related only if a chain joins them" (edges: List<(SystemNumber, SystemNumber)>) {
  var depends_on = List.filled(6, List<Int>()), chains = Set<(Int, Int)>()
  for (from, to) in edges { depends_on[from].push(to) }
  for system in 0..6 { chains.add((system, system)) }
  for _ in 0..6 {
    for first in 0..6 {
      for (from, to) in edges {
        if chains.has((first, from)) { chains.add((first, to)) }
      }
    }
  }

  relations = Relations(depends_on)
  for a in 0..6 {
    for b in 0..6 {
      expect relations.are_related(a, b) == (chains.has((a, b)) or chains.has((b, a)))
    }
  }
}
