// The prediction errors, and the triples that no geometry could fit.
import server/scenarios
import ../main { report_of }
import ../tables { grid, triangle }
import ./reading { table_in }
import ./saved { saved_report }

test "each column of the errors has its own statistic" with scenarios {
  // Nothing is published, so the errors are the delays, which are 1ms to 10ms.
  input = """
    node a 0 1 2 3 4
    node b 1 0 5 6 7
    node c 2 5 0 8 9
    node d 3 6 8 0 10
    node e 4 7 9 10 0
    """
  expect report_of(input, "--threshold 1h --duration 4s --errors 3").contains("""
    Prediction errors
    pairs         count  median ms  90% ms  worst ms
    pinged           10      5.000   9.000    10.000
    never pinged      0

    Worst predictions
    from  to  predicted ms  actual ms
    d     e          0.000     10.000
    c     e          0.000      9.000
    c     d          0.000      8.000

    """)
}

test "a pair counts as pinged if either end pinged the other" with scenarios {
  // Only a has time for a ping, and it's the only one to get a position.
  expect report_of(triangle, "--duration 1ms").contains("Left out: 3 pairs")

  // One ping each covers two of the three pairs, or all three if they form a ring.
  even = "node a 0 8 8\nnode b 8 0 8\nnode c 8 8 0"
  var splits = Set<List<Text>>()
  for seed in 1..=12 {
    errors = table_in(report_of(even, "--duration 1s --seed {seed}"), :errors)
    _ = splits.add([errors.row("pinged").cell("count"), errors.row("never pinged").cell("count")])
  }

  expect splits.keys().sorted() == [["2", "1"], ["3", "0"]]
}

test "impossible triples are listed" with scenarios {
  expect report_of(triangle).ends_with("""
    Triples that no geometry could fit: 1
    from  to  via  direct ms  detour ms
    a     c   b       50.000     30.500

    """)
  expect report_of(triangle, "--triples 0").ends_with("could fit: 1\n")
}

test "the triple that saves most is first, even by a microsecond" with scenarios {
  square = """
    node a 0 10 50 10
    node b 10 0 10 50.001
    node c 50 10 0 10
    node d 10 50.001 10 0
    """
  expect report_of(square, "--duration 1s --triples 3").ends_with("""
    Triples that no geometry could fit: 4
    from  to  via  direct ms  detour ms
    b     d   a       50.001     20.000
    b     d   c       50.001     20.000
    a     c   b       50.000     20.000

    """)
}

test "a table that fits has no impossible triples, however fine its delays are" with scenarios {
  line = "node a 0 10.0004 20.0008\nnode b 10.0004 0 10.0004\nnode c 20.0008 10.0004 0"
  fitting = each(line, grid())
  expect report_of(fitting, "--duration 1s").ends_with("could fit: 0\n")
}

test "triples are found in the table as it is at the end" with scenarios {
  mended = triangle + "at 1m route a c 25"
  expect report_of(mended, "--duration 2m").ends_with("could fit: 0\n")

  early = report_of(mended, "--duration 1m")
  expect early.contains("could fit: 1\n")
  expect early.starts_with("""
    3 nodes sent 180 pings in 1m0s.
    Replies: 180 counted, 0 ignored as repeated or late.
    The run ended before 1 change in the scenario.
    """)
}

test "a late change of route decides which triples are first" with scenarios {
  input = """
    node a 0 10 50 10
    node b 10 0 10 20
    node c 50 10 0 10
    node d 10 20 10 0
    at 9s route b d 50.001
    """
  printed = report_of(input, "--duration 10s --threshold 1h --top 1 --errors 2 --triples 3")
  expect table_in(printed, :triples).column("direct ms") == ["50.001", "50.001", "50.000"]
  expect printed == saved_report("rerouted-triples")
}
