// The true round-trip time between each two nodes. The nodes themselves never see it.
import ./node { NodeId }

// The limit keeps every coordinate far inside the range of a Duration.
pub type Delay = Duration where 0s <= it <= 24h

// A delay is none where there's no route.
pub type DelayTable { pub readonly rows: List<List<Delay?>> }
  claim every row in @rows { row.size == @rows.size }

  // A round trip covers the same two legs, whichever end it starts from.
  claim every a in 0..@rows.size {
    every b in 0..@rows.size { @rows[a][b] == @rows[b][a] }
  }

// Returns a table that has no routes yet.
pub fn DelayTable.new(nodes: Size) -> DelayTable {
  row: List<Delay?> = List.filled(nodes, none)
  DelayTable { rows: List.filled(nodes, row) }
}

pub fn DelayTable.nodes(self) -> Size { @rows.size }

pub fn DelayTable.between(self, a: NodeId, b: NodeId) -> Delay? { @rows[a][b] }

pub fn DelayTable.set(edit self, a: NodeId, b: NodeId, delay: Delay?) {
  @rows[a][b] = delay
  @rows[b][a] = delay
}
