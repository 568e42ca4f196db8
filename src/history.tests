import ./delays { table_of }

// A history in which each two nodes have had a route.
pub fn full_mesh(nodes: Size) -> RouteHistory {
  RouteHistory { rows: List.filled(nodes, List.filled(nodes, true)) }
}

test "a route counts in both directions if the table has it or a change adds it, even once it's cut" {
  history = RouteHistory.new(table_of([[], [10], [none, none]]), [
    ScheduledChange { at: 1s, change: :route(0, 1, none) },
    ScheduledChange { at: 2s, change: :route(2, 1, 5ms) },
    ScheduledChange { at: 3s, change: :route(0, 2, none) },
  ])
  expect List.filled_by(3, a => List.filled_by(3, b => history.had_route(a, b)))
    == [[false, true, false], [true, false, true], [false, true, false]]
}
