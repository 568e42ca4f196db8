// The table of published coordinates.
import server/scenarios
import ../main { report_of }
import ../report
import ../scenario
import ../simulation { Plan, usual }
import ../space
import ../tables { pair }
import ./reading { table_in }
import ./saved { saved_report }

test "the table of coordinates shows a move only once it's past the threshold" with scenarios {
  // The one reply moves a by 2ms, and raises it by as much.
  expect report_of(pair(32), "--duration 1ms --threshold 2.001ms").contains("""
    Published coordinates
    #  node  x ms  y ms  z ms  height ms  confidence  replies  updates
    0  a      0.0   0.0   0.0        0.0        0.00        1        0
    1  b      0.0   0.0   0.0        0.0        0.00        0        0

    """)
  expect report_of(pair(32), "--duration 1ms --threshold 1.999ms").contains("""
    Published coordinates
    #  node  x ms  y ms  z ms  height ms  confidence  replies  updates
    0  a     -0.7  -0.4   1.8        2.0        0.00        1        1
    1  b      0.0   0.0   0.0        0.0        0.00        0        0

    """)
}

test "a move of exactly the default threshold isn't published" with scenarios {
  printed = report_of(pair(32), "--duration 1ms --seed {each(3, 30)}")
  expect table_in(printed, :coordinates).row("a").all_cells()
    == ["0", "a", "0.0", "0.0", "0.0", "0.0", "0.00", "1", "0"]
}

data Published { coordinate: space.Coordinate = space.origin, updates: Int = 0 }

// The threshold rule, from SPEC.md and NOTES.md.
fn Published.follow(edit self, working: space.Coordinate, threshold: F64) {
  limit = threshold + 1e-6
  before = @coordinate
  gap = working.position - before.position
  if gap.x.hypot(gap.y).hypot(gap.z) > limit { @coordinate.position = working.position }
  if (working.height - before.height).abs() > limit { @coordinate.height = working.height }
  if @coordinate != before { @updates += 1 }
}

fn as_printed(length: F64) -> Text {
  if length.abs() < 0.05 { "0.0" } else { length.to_fixed(1) }
}

// A node gets at most one reply in each second, so ever longer runs show every move that it makes.
test "the table of coordinates follows the threshold rule, second by second" with scenarios {
  limit = each(0.0, 0.7, 3.3, 9.0)
  lossy = "node a 0 90 150\nnode b 90 0 120\nnode c 150 120 0\nloss 15%\nat 15s route a c 40"
  given = scenario.parse(lossy)
  var model = List.filled(3, Published {})
  for seconds in 1..=30 {
    var expected = List<List<Text>>()
    for id, member in simulation.run(given, Plan { ..usual, duration: seconds * 1s }).nodes {
      model[id].follow(member.working.coordinate, limit)
      Published { coordinate, updates } = model[id]
      expected.push([
        "{id}",
        given.names[id],
        as_printed(coordinate.position.x),
        as_printed(coordinate.position.y),
        as_printed(coordinate.position.z),
        as_printed(coordinate.height),
        member.working.confidence.to_fixed(2),
        "{member.replies_counted}",
        "{updates}",
      ])
    }

    printed = report_of(lossy, "--duration {seconds}s --threshold {limit}ms")
    expect table_in(printed, :coordinates).rows.map(row => row.all_cells()) == expected
  }

  expect model.all(published => published.updates > 0)
}

test "a coordinate just below zero prints as 0.0" with scenarios {
  printed = report_of(pair(10), "--duration 10s --seed 39")
  expect table_in(printed, :coordinates).row("b").cell("z ms") == "0.0"
  expect printed == saved_report("just-below-zero")
}

// Delays of up to about 2ms leave many of the coordinates near zero, on either side.
test "whatever rounds to zero prints as 0.0, and every other coordinate as it rounds" (
  delays: [u8; 3],
  seconds: u8,
  seed: Int,
) {
  (ab, ac, bc) = (F64(delays[0]) / 100.0, F64(delays[1]) / 100.0, F64(delays[2]) / 100.0)
  given = scenario.parse("node a 0 {ab} {ac}\nnode b {ab} 0 {bc}\nnode c {ac} {bc} 0")
  run = simulation.run(given, Plan { ..usual, duration: (Int(seconds) + 1) * 1s, seed })
  for id, row in table_in(report.coordinates(given.names, run), :coordinates).rows {
    space.Coordinate { position, height } = run.nodes[id].published
    expect row.cells(["x ms", "y ms", "z ms", "height ms"])
      == [position.x, position.y, position.z, height].map(as_printed)
  }
}
