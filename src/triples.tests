import ./delays { table_of }

test "a detour that's quicker than the direct route is impossible" {
  expect find(table_of([[], [10], [31, 20]]), 5)
    == Findings { count: 1, worst: [Triple { from: 0, via: 1, to: 2, direct: 31ms, detour: 30ms }] }
}

test "three nodes in a line fit" { expect find(table_of([[], [10], [30, 20]]), 5).count == 0 }

test "a missing route isn't a delay" {
  expect find(table_of([[], [10], [none, 20]]), 5).count == 0
  expect find(table_of([[], [none], [90, 20]]), 5).count == 0
}

type Few = u8 where it <= 7

test "matches a search of every three nodes" (cells: [Few; 15], limit: Few) {
  var rows: List<List<Int?>> = List.filled(6, []), next = 0
  for a in 0..6 {
    for _ in 0..a {
      rows[a].push(if cells[next] == 3 { none } else { Int(cells[next]) })
      next += 1
    }
  }

  var all = List<Triple>()
  for a in 0..6 {
    for b in 0..a {
      for c in 0..b {
        (some(ab), some(ac), some(bc)) = (rows[a][b], rows[a][c], rows[b][c]) else continue
        for (from, via, to, side) in [(b, c, a, ab), (c, b, a, ac), (c, a, b, bc)] {
          others = ab + ac + bc - side
          if side > others {
            all.push(Triple { from, via, to, direct: side * 1ms, detour: others * 1ms })
          }
        }
      }
    }
  }

  all.sort_by(triple => (triple.detour - triple.direct, triple.from, triple.to, triple.via))
  expect find(table_of(rows), limit) == Findings { count: all.size, worst: all.first_items(limit) }
}
