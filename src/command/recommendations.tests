// Which mirrors are recommended, and what their rows say.
import server/scenarios
import ../accuracy
import ../main { report_of }
import ../mirrors
import ../scenario
import ../simulation
import ../space
import ../tables { cities, triangle }
import ../worlds { MirrorCount, World }
import ./reading { Row, listed_for, table_in }
import ./saved { saved_report }

test "each node gets its nearest mirrors, apart from one that's cut off" with scenarios {
  input = """
    node a 0 30 10 5
    node b 30 0 35 5
    node c 10 35 0 5
    node d 5 5 5 0
    mirrors b c d
    route d a -
    route d b -
    loss 100% d c
    """
  expect report_of(input, "--threshold 0s").contains("""
    Recommended mirrors
    node  mirror  predicted ms  actual ms
    a     c             10.000     10.000
          b             30.000     30.000
    b     c             35.000     35.000
    c     b             35.000     35.000
    d     (none)

    """)
}

test "each corner of a square gets the two corners beside it" with scenarios {
  square = """
    node a 0 100 141.421 100
    node b 100 0 100 141.421
    node c 141.421 100 0 100
    node d 100 141.421 100 0
    """
  actual = table_in(report_of(square, "--seed 6"), :recommended).column("actual ms")
  expect actual.size == 8 and actual.all(delay => delay == "100.000")
}

test "with a threshold that nobody passes, all predictions are 0 and tie" with scenarios {
  input = triangle + "at 59s route b c -"
  expect report_of(input, "--threshold 1h --duration 1m").ends_with("""
    Recommended mirrors
    node  mirror  predicted ms  actual ms
    a     b              0.000     10.000
          c              0.000     50.000
    b     a              0.000     10.000
          c              0.000   no route
    c     a              0.000     50.000
          b              0.000   no route

    Prediction errors
    pairs         count  median ms  90% ms  worst ms
    pinged            2     10.000  50.000    50.000
    never pinged      0
    Left out: 1 pair with no route or no prediction.

    Worst predictions
    from  to  predicted ms  actual ms
    a     c          0.000     50.000
    a     b          0.000     10.000

    Triples that no geometry could fit: 0

    """)
}

// Works out a prediction as a reader would, from two rows of the table of coordinates.
fn predicted_by(a: Row, b: Row) -> F64 {
  [x, y, z] =
    ["x ms", "y ms", "z ms"].map(axis => a.number(axis) - b.number(axis)) else panic("3 axes")
  x.hypot(y).hypot(z) + a.number("height ms") + b.number("height ms")
}

test "the printed recommendations follow from the printed coordinates" with scenarios {
  given = scenario.parse(cities())
  printed = report_of(cities(), "--duration 2m --top 6 --threshold {each("0s", "20ms")}")
  coordinates = table_in(printed, :coordinates).rows
  recommended = table_in(printed, :recommended)
  expect given.names.size == 24
  expect recommended.column("node").filter(name => name != "") == given.names
  expect recommended.rows[0].cell("node") != ""

  for client, name in given.names {
    var list = List<(F64, Int)>()  // Each is a prediction, and its mirror.
    for row in recommended.under(name).rows {
      mirror = given.names.find(row.cell("mirror")) else panic("a mirror is a node")
      actual = given.delays.between(client, mirror)
      expect row.number("actual ms") == actual.map(space.to_milliseconds)

      // Eight numbers that are each rounded by up to 0.05ms can add up to 0.274ms.
      predicted = row.number("predicted ms")
      expect (predicted - predicted_by(coordinates[client], coordinates[mirror])).abs() < 0.275
      list.push((predicted, mirror))
    }

    expect list == list.sorted_by(pick => pick)
    expect list.map(pick => pick.1).sorted()
      == [1, 5, 8, 13, 20, 22].filter(mirror => mirror != client)
  }
}

test "a client isn't sent to the other island's mirror" with scenarios {
  input = """
    node a  0 100 - -
    node m1 100 0 - -
    node b  - - 0 100
    node m2 - - 100 0
    mirrors m1 m2
    """
  printed = report_of(input, "--top 1 --probe 1 --errors 0")
  expect listed_for("a", printed) == [("m1", "100.000")]
  expect listed_for("b", printed) == [("m2", "100.000")]
  expect printed == saved_report("islands")
}

test "a route that's cut or added keeps its mirror listed, but not one added too late"
    with scenarios {
  input = """
    node c 0 20 - - 90
    node cut 20 0 30 30 80
    node added - 30 0 40 70
    node late - 30 40 0 70
    node far 90 80 70 70 0
    mirrors cut added late far
    at 50s route c cut -
    at 59s route c added 45
    at 1m route c late 5
    """
  printed = report_of(input, "--duration 1m --top 4 --probe 1 --errors 0 --triples 0")
  expect listed_for("c", printed) == [("cut", "no route"), ("added", "45.000"), ("far", "90.000")]
  expect printed == saved_report("cut-and-added")
}

test "a mirror that loses everything keeps its place, and shows as all lost" with scenarios {
  input = """
    node c    0 10 50
    node near 10 0 50
    node far  50 50 0
    mirrors near far
    at 1m loss 100% c near
    """
  printed = report_of(input, "--probe 1 --errors 1")
  expect listed_for("c", printed) == [("near", "all lost"), ("far", "50.000")]
  expect printed == saved_report("all-lost")
}

test "a mirror is all lost only at a loss of 100% at the end, on a route that isn't cut"
    with scenarios {
  input = """
    node c 0 20 30 40 50
    node cut 20 0 30 40 50
    node lossy 30 30 0 40 50
    node healed 40 40 40 0 50
    node dead 50 50 50 50 0
    mirrors cut lossy healed dead
    at 40s loss 100% c healed
    at 50s loss 0% c healed
    at 59s loss 100% c cut
    at 59s route c cut -
    at 59s loss 99.9% c lossy
    at 59s loss 100% dead c
    at 1m loss 100%
    """
  printed = report_of(input, "--duration 1m --top 4 --errors 0 --triples 0")
  expect listed_for("c", printed)
    == [("cut", "no route"), ("lossy", "30.000"), ("healed", "40.000"), ("dead", "all lost")]
  expect printed == saved_report("all-lost-at-end")
}

fn World.report(self, options: Str) -> Text {
  timeout = @plan().settings.timeout
  report_of(@text(), "--duration 10s --threshold 0s --timeout {timeout} {options}")
}

test "a node is listed the best mirrors that it had a route to, and the first is judged" (
  drawn: World,
  top: MirrorCount,
) with scenarios {
  given = scenario.parse(drawn.text())
  run = simulation.run(given, drawn.plan())
  expected = List.filled_by(5, client => {
    offered =
      List.filled_by(5, id => id).filter(id => drawn.is_mirror(id) and drawn.had_route(client, id))
    ranked =
      offered.filter_map(id => (try mirrors.predict(run.nodes[client], run.nodes[id]), id)).sorted()
    ranked.first_items(top).map(pick => pick.1)
  })

  printed = drawn.report("--top {top} --probe 1")
  expect table_in(printed, :recommended).column("node").filter(name => name != "") == given.names
  for client, name in given.names {
    expect listed_for(name, printed).map(pick => pick.0) == expected[client].map(id => "n{id}")
  }

  firsts = expected.map(list => list.first().map(mirror => Size(mirror)))
  verdict = accuracy.judge(firsts, given.mirrors, run.network, drawn.plan().settings.timeout)
  expect table_in(printed, :extra_delay).row("recommended").cells(["nearest", "further", "failed"])
    == ["{verdict.nearest}", "{verdict.further}", "{verdict.failed}"]
}

test "a listed mirror shows a delay only if a message could get through, and else says why not" (
  drawn: World,
) with scenarios {
  names = scenario.parse(drawn.text()).names
  printed = drawn.report("--top 4")
  for client, name in names {
    for (mirror, actual) in listed_for(name, printed) {
      expect actual == drawn.actual(client, names.find(mirror) else panic("a mirror is a node"))
    }
  }
}
