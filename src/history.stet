// Which nodes have had a route to each other at some time in a run. A node pings, probes and is
// recommended only those.
import ./delays { DelayTable }
import ./network { ScheduledChange }
import ./node { NodeId }

pub type RouteHistory { pub readonly rows: List<List<Bool>> }
  claim every row in @rows { row.size == @rows.size }

pub fn RouteHistory.nodes(self) -> Size { @rows.size }

pub fn RouteHistory.had_route(self, a: NodeId, b: NodeId) -> Bool { a != b and @rows[a][b] }

pub spec fn adds_route(scheduled: ScheduledChange, a: Int, b: Int) -> Bool {
  scheduled.change is :route(x, y, some(_)) and ((x == a and y == b) or (x == b and y == a))
}

// Has the table's routes and those that the changes add, whether or not they're cut later.
pub fn RouteHistory.new(delays: DelayTable, changes: [ScheduledChange]) -> RouteHistory {
  claim result.nodes() == delays.nodes()
  claim every a in 0..delays.nodes() {
    every b in 0..delays.nodes() {
      result.rows[a][b]
        == (delays.rows[a][b] is not none or any change in changes { adds_route(change, a, b) })
    }
  }

  var rows = delays.rows.map(row => row.map(delay => delay is not none))
  for scheduled in changes {
    invariant rows.size == delays.nodes() and every row in rows { row.size == delays.nodes() }

    if scheduled.change is :route(a, b, some(_)) {
      rows[a][b] = true
      rows[b][a] = true
    }
  }

  RouteHistory { rows }
}
