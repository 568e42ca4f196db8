// Builds a table from each node's delays to the nodes before it, in milliseconds.
pub fn table_of(rows: List<List<Int?>>) -> DelayTable {
  var delays = DelayTable.new(rows.size)
  for a, row in rows {
    for b, cell in row { delays.set(a, b, cell.map(ms => ms * 1ms)) }
  }

  delays
}

test "a route is set in both directions" {
  var delays = DelayTable.new(3)
  delays.set(2, 0, 5ms)
  expect delays.between(0, 2) == 5ms and delays.between(2, 0) == 5ms
  expect delays.between(0, 1) is none
}
