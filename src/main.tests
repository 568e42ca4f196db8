// These tests run the real main on a simulated machine.
import server/scenarios { CommandResult, run_command, start_command }
import ./simulation { usual }
import ./tables { access_table, cities, grid, pair, triangle }
import ./command/reading { listed_for, table_in }

// Runs the command on a new machine, whose only file is `triangle`.
pub fn run_tool(arguments: Str, input: [u8] = []) -> CommandResult {
  var result: CommandResult? = none
  scenarios.run(main, autostart: false, files: [("triangle", triangle)], () => {
    result = run_command(arguments, input)
  })

  result else panic("the scene has run")
}

// Runs a scenario that has to succeed, and returns its report.
pub fn report_of(input: Str, options: Str = "") -> Text {
  result = run_tool("- {options}", input)
  expect result.exit_code == 0 and result.stderr == ""
  result.stdout
}

test "impossible triples are listed" with scenarios {
  expect report_of(triangle).ends_with("""
    Triples that no geometry could fit: 1
    from  to  via  direct ms  detour ms
    a     c   b       50.000     30.500

    """)
  expect report_of(triangle, "--triples 0").ends_with("could fit: 1\n")
}

test "the triple that saves most is first, even by a microsecond" with scenarios {
  square = """
    node a 0 10 50 10
    node b 10 0 10 50.001
    node c 50 10 0 10
    node d 10 50.001 10 0
    """
  expect report_of(square, "--duration 1s --triples 3").ends_with("""
    Triples that no geometry could fit: 4
    from  to  via  direct ms  detour ms
    b     d   a       50.001     20.000
    b     d   c       50.001     20.000
    a     c   b       50.000     20.000

    """)
}

test "a table that fits has no impossible triples, however fine its delays are" with scenarios {
  line = "node a 0 10.0004 20.0008\nnode b 10.0004 0 10.0004\nnode c 20.0008 10.0004 0"
  fitting = each(line, grid())
  expect report_of(fitting, "--duration 1s").ends_with("could fit: 0\n")
}

test "a mistake in the scenario exits with 1, and a missing file with 2" with scenarios {
  expect run_tool("-", "\nnode a 5") == CommandResult {
    exit_code: 1,
    stderr: "roundtrips: line 2: a node's delay to itself has to be 0 or -\n",
  }

  expect run_tool("-", "")
    == CommandResult { exit_code: 1, stderr: "roundtrips: there are no `node` lines\n" }
  expect run_tool("x")
    == CommandResult { exit_code: 2, stderr: "roundtrips: \"x\": no such file or folder\n" }
}

test "a scenario is read from a file as it is from standard input" with scenarios {
  expect run_tool("triangle") == CommandResult { exit_code: 0, stdout: report_of(triangle) }
}

test "a scenario that isn't UTF-8 exits with 1" with scenarios {
  expect run_tool("-", concat(["node ", [0xff], " 0"]))
    == CommandResult { exit_code: 1, stderr: "roundtrips: the scenario isn't UTF-8\n" }
}

// This one can't use `run_tool`, since it closes the output while the command is running.
test "a report that can't be written exits with 3" with scenarios {
  scenarios.run(main, autostart: false, () => {
    tool = start_command("- --duration 1s")
    tool.close_output()
    tool.type_text(triangle)
    tool.close_input()
    expect tool.wait_for_exit(1m) == 3
    expect tool.stderr().starts_with("roundtrips: the report is incomplete: ")
  })
}

test "triples are found in the table as it is at the end" with scenarios {
  mended = triangle + "at 1m route a c 25"
  expect report_of(mended, "--duration 2m").ends_with("could fit: 0\n")

  early = report_of(mended, "--duration 1m")
  expect early.contains("could fit: 1\n")
  expect early.starts_with("""
    3 nodes sent 180 pings in 1m0s.
    Replies: 180 counted, 0 ignored as repeated or late.
    The run ended before 1 change in the scenario.
    """)
}

test "the seed decides the report" with scenarios {
  lossy = triangle + "loss 30%\nduplicate 30%"
  first = report_of(lossy, "--duration 1m --seed 7")
  expect first == report_of(lossy, "--duration 1m --seed 7")
  expect first != report_of(lossy, "--duration 1m --seed 8")
}

test "an option that's out of range exits with 2" with scenarios {
  for option in [
    "duration=0s", "duration=1001y", "interval=0s", "timeout=-1s", "threshold=-1ms",
    "neighbors=0", "top=0",
  ] {
    result = run_tool("triangle --{option}")
    expect result.exit_code == 2 and result.stderr.contains("--{option.cut('=').0}")
  }
}

test "a pair counts as pinged if either end pinged the other" with scenarios {
  // Only a has time for a ping, and it's the only one to get a position.
  expect report_of(triangle, "--duration 1ms").contains("Left out: 3 pairs")

  // One ping each covers two of the three pairs, or all three if they form a ring.
  even = "node a 0 8 8\nnode b 8 0 8\nnode c 8 8 0"
  var splits = Set<List<Text>>()
  for seed in 1..=12 {
    errors = table_in(report_of(even, "--duration 1s --seed {seed}"), :errors)
    _ = splits.add([errors.row("pinged").cell("count"), errors.row("never pinged").cell("count")])
  }

  expect splits.keys().sorted() == [["2", "1"], ["3", "0"]]
}

test "each column of the errors has its own statistic" with scenarios {
  // Nothing is published, so the errors are the delays, which are 1ms to 10ms.
  scenario = """
    node a 0 1 2 3 4
    node b 1 0 5 6 7
    node c 2 5 0 8 9
    node d 3 6 8 0 10
    node e 4 7 9 10 0
    """
  expect report_of(scenario, "--threshold 1h --duration 4s --errors 3").contains("""
    Prediction errors
    pairs         count  median ms  90% ms  worst ms
    pinged           10      5.000   9.000    10.000
    never pinged      0

    Worst predictions
    from  to  predicted ms  actual ms
    d     e          0.000     10.000
    c     e          0.000      9.000
    c     d          0.000      8.000

    """)
}

test "a reply counts up to --timeout, whether that's short or long" with scenarios {
  (option, milliseconds) =
    each(("--timeout 1ms", 1), ("--timeout 40ms", 40), ("", 5000), ("--timeout 2h", 7_200_000))
  options = "--duration 3s {option}"
  in_time = report_of(pair(32) + "route a b {milliseconds}", options)
  expect in_time.contains("Replies: 6 counted, 0 ignored")

  late = report_of(pair(32) + "route a b {milliseconds}.001", options)
  expect late.contains("Replies: 0 counted, 6 ignored")
}

test "--duration and --interval set the number of pings" with scenarios {
  (options, line) = each(
    ("", "2 nodes sent 3,600 pings in 30m0s."),
    ("--duration 1s --interval 10ms", "2 nodes sent 200 pings in 1s."),
    ("--duration 48h --interval 1h", "2 nodes sent 96 pings in 48h0m0s."),
  )
  expect report_of(pair(32), options).lines()[0] == line
}

test "half of the nodes ping in half of a short interval" with scenarios {
  expect report_of(grid(), "--interval 20us --duration 10us").lines()[0]
    == "30 nodes sent 15 pings in 10µs."
}

// The 30 nodes of the grid, with one route so slow that each of the other 28 nodes is a shortcut.
fn crowd() -> Text { grid() + "route n0 n29 1000\n" }

test "--neighbors limits the pairs that ping" with scenarios {
  neighbors = each(1, 3, 16, 29, 100)
  printed = report_of(crowd(), "--duration 40s --neighbors {neighbors}")
  pinged =
    table_in(printed, :errors).row("pinged").cell("count").to_int() else panic("it's a count")

  // Two nodes may choose each other. With 29 neighbors, they all do.
  expect 15 * min(neighbors, 29) <= pinged <= min(30 * neighbors, 435)
}

test "--top, --errors and --triples each set the length of their own list" with scenarios {
  (options, mirrors, errors, impossible) = each(
    ("", 2, 5, 5),
    ("--top 1 --errors 0 --triples 2", 1, 0, 2),
    ("--top 3 --errors 2 --triples 0", 3, 2, 0),
    ("--top 7 --errors 11 --triples 9", 7, 11, 9),
    ("--top 1000 --errors 1000 --triples 1000", 29, 435, 28),
  )
  printed = report_of(crowd(), "--duration 5s {options}")
  expect table_in(printed, :recommended).rows.size == 30 * mirrors
  expect table_in(printed, :worst).rows.size == errors
  expect table_in(printed, :triples).rows.size == impossible
  expect printed.contains("could fit: 28\n")
}

test "the other options default to 16 neighbors, a threshold of 2ms and seed 1" with scenarios {
  plain = report_of(crowd(), "--duration 20s")
  expect plain == report_of(crowd(), "--duration 20s --neighbors 16 --threshold 2ms --seed 1")
}

test "the example ends as README.md says" with scenarios {
  expect report_of(cities()).ends_with("""
    Triples that no geometry could fit: 2
    from   to     via        direct ms  detour ms
    seoul  tokyo  singapore    190.000    146.000
    seoul  tokyo  mumbai       190.000    189.000

    """)
}

test "probing the example goes as README.md says" with scenarios {
  printed = report_of(cities(), "--probe 3")
  expect printed.contains("""
    Chosen mirrors
    node       mirror     measured ms  probes
    seattle    san-jose        20.000       3

    """)
  expect printed.contains("""
    sydney     singapore       94.000       3
    Probes: 73 sent, 72 answered.

    Extra delay over the nearest mirror
    pick         nearest  further  failed  mean ms  90% ms  worst ms
    recommended       22        2       0    0.958   0.000    21.000
    chosen            24        0       0    0.000   0.000     0.000

    """)
}

test "a bad --probe is refused as a bad --errors is" with scenarios {
  value = each("-1", "x", "1.5", "99999999999999999999", "72057594037927937")
  message = run_tool("triangle --errors {value}").stderr.replace("--errors", "--probe")
  expect run_tool("triangle --probe {value}") == CommandResult { exit_code: 2, stderr: message }
}

const near_and_far = """
  node near 0 70 40 50
  node far 70 0 80 90
  node a 40 80 0 60
  node b 50 90 60 0
  mirrors near far

  """

const mirror_and_client = "node m 0 40\nnode a 40 0\nmirrors m\n"

test "a mirror that has just restarted isn't recommended, and gets no recommendations"
    with scenarios {
  input = near_and_far + "at 59900ms restart near"
  expect report_of(input, "--duration 1m") == """
    4 nodes sent 240 pings in 1m0s.
    Replies: 240 counted, 0 ignored as repeated or late.

    Published coordinates
    #  node   x ms   y ms  z ms  height ms  confidence  replies  updates
    0  near    0.0    0.0   0.0        0.0        0.00       60        8
    1  far   -22.9   -2.0  10.1       27.0        0.99       60        9
    2  a       8.0    5.4  -6.7       15.5        0.99       60        7
    3  b      13.2  -14.4  -2.1       18.7        0.98       60        9

    Recommended mirrors
    node  mirror  predicted ms  actual ms
    near  (none)
    far   (none)
    a     far           78.359     80.000
    b     far           85.743     90.000

    Prediction errors
    pairs         count  median ms  90% ms  worst ms
    pinged            3      4.257   4.836     4.836
    never pinged      0
    Left out: 3 pairs with no route or no prediction.

    Worst predictions
    from  to  predicted ms  actual ms
    a     b         55.164     60.000
    far   b         85.743     90.000
    far   a         78.359     80.000

    Triples that no geometry could fit: 0

    """
}

test "a node that has just restarted doesn't probe, and isn't probed" with scenarios {
  input = near_and_far + "at 59900ms restart near\nat 59950ms restart b"
  expect report_of(input, "--duration 1m --probe 2 --errors 0") == """
    4 nodes sent 240 pings in 1m0s.
    Replies: 240 counted, 0 ignored as repeated or late.

    Published coordinates
    #  node   x ms  y ms  z ms  height ms  confidence  replies  updates
    0  near    0.0   0.0   0.0        0.0        0.00       60        8
    1  far   -22.9  -2.0  10.1       27.0        0.99       60        9
    2  a       8.0   5.4  -6.7       15.5        0.99       60        7
    3  b       0.0   0.0   0.0        0.0        0.00       60       10

    Recommended mirrors
    node  mirror  predicted ms  actual ms
    near  (none)
    far   (none)
    a     far           78.359     80.000
    b     (none)

    Chosen mirrors
    node  mirror  measured ms  probes
    near  (none)            -       0
    far   (none)            -       0
    a     far          80.000       1
    b     (none)            -       0
    Probes: 1 sent, 1 answered.

    Extra delay over the nearest mirror
    pick         nearest  further  failed  mean ms  90% ms  worst ms
    recommended        0        1       3   40.000  40.000    40.000
    chosen             0        1       3   40.000  40.000    40.000

    Prediction errors
    pairs         count  median ms  90% ms  worst ms
    pinged            1      1.641   1.641     1.641
    never pinged      0
    Left out: 5 pairs with no route or no prediction.

    Triples that no geometry could fit: 0

    """
}

test "a second restart with no reply in between isn't another update" with scenarios {
  input = near_and_far + """
    at 29900ms loss 100% near far
    at 29900ms loss 100% near a
    at 29900ms loss 100% near b
    at 50s restart near
    at 40s restart near
    """
  expect report_of(input, "--duration 1m --errors 0") == """
    4 nodes sent 240 pings in 1m0s.
    Replies: 180 counted, 0 ignored as repeated or late.

    Published coordinates
    #  node   x ms   y ms  z ms  height ms  confidence  replies  updates
    0  near    0.0    0.0   0.0        0.0        0.00       30        8
    1  far   -22.9   -2.0  10.1       27.0        0.99       50        9
    2  a       8.0    5.4  -6.7       15.5        0.99       50        7
    3  b      13.1  -14.7  -2.2       20.7        0.99       50       10

    Recommended mirrors
    node  mirror  predicted ms  actual ms
    near  (none)
    far   (none)
    a     far           78.359     80.000
    b     far           87.895     90.000

    Prediction errors
    pairs         count  median ms  90% ms  worst ms
    pinged            3      2.105   2.610     2.610
    never pinged      0
    Left out: 3 pairs with no route or no prediction.

    Triples that no geometry could fit: 0

    """
}

test "a ping that's sent at the time of a restart is answered, and counts" with scenarios {
  input = mirror_and_client + "at 59500ms restart a"
  expect report_of(input, "--duration 1m --threshold 24h --seed 2") == """
    2 nodes sent 120 pings in 1m0s.
    Replies: 120 counted, 0 ignored as repeated or late.
    2 nodes never moved past the threshold. Try a lower --threshold.

    Published coordinates
    #  node  x ms  y ms  z ms  height ms  confidence  replies  updates
    0  m      0.0   0.0   0.0        0.0        0.99       60        0
    1  a      0.0   0.0   0.0        0.0        0.13       60        0

    Recommended mirrors
    node  mirror  predicted ms  actual ms
    m     (none)
    a     m              0.000     40.000

    Prediction errors
    pairs         count  median ms  90% ms  worst ms
    pinged            1     40.000  40.000    40.000
    never pinged      0

    Worst predictions
    from  to  predicted ms  actual ms
    m     a          0.000     40.000

    Triples that no geometry could fit: 0

    """
}

test "restarts within the threshold are no updates, and the nodes still make their picks"
    with scenarios {
  input = mirror_and_client + "at 60250ms restart m\nat 120750ms restart a\nat 180250ms restart m"
  expect report_of(input, "--duration 10m --threshold 24h --probe 1") == """
    2 nodes sent 1,200 pings in 10m0s.
    Replies: 1,200 counted, 0 ignored as repeated or late.
    2 nodes never moved past the threshold. Try a lower --threshold.

    Published coordinates
    #  node  x ms  y ms  z ms  height ms  confidence  replies  updates
    0  m      0.0   0.0   0.0        0.0        0.99      600        0
    1  a      0.0   0.0   0.0        0.0        0.99      600        0

    Recommended mirrors
    node  mirror  predicted ms  actual ms
    m     (none)
    a     m              0.000     40.000

    Chosen mirrors
    node  mirror  measured ms  probes
    m     (none)            -       0
    a     m            40.000       1
    Probes: 1 sent, 1 answered.

    Extra delay over the nearest mirror
    pick         nearest  further  failed  mean ms  90% ms  worst ms
    recommended        1        0       0    0.000   0.000     0.000
    chosen             1        0       0    0.000   0.000     0.000

    Prediction errors
    pairs         count  median ms  90% ms  worst ms
    pinged            1     40.000  40.000    40.000
    never pinged      0

    Worst predictions
    from  to  predicted ms  actual ms
    m     a          0.000     40.000

    Triples that no geometry could fit: 0

    """
}

test "a restart at 0s changes nothing, and one at or after the end isn't made" with scenarios {
  input = near_and_far + "restart a\nat 0s restart near\nat 10s restart near\nat 1h restart b"
  expect report_of(input, "--duration 10s") == """
    4 nodes sent 40 pings in 10s.
    Replies: 40 counted, 0 ignored as repeated or late.
    The run ended before 2 changes in the scenario.

    Published coordinates
    #  node   x ms   y ms  z ms  height ms  confidence  replies  updates
    0  near    3.4    4.1   4.7       11.8        0.54       10        5
    1  far   -19.1   -2.2   8.6       22.6        0.48       10        7
    2  a       8.0    5.4  -6.7       13.3        0.54       10        6
    3  b      10.1  -12.3  -2.3       16.7        0.53       10        6

    Recommended mirrors
    node  mirror  predicted ms  actual ms
    near  far           58.077     70.000
    far   near          58.077     70.000
    a     near          37.509     40.000
          far           67.936     80.000
    b     near          47.506     50.000
          far           72.049     90.000

    Prediction errors
    pairs         count  median ms  90% ms  worst ms
    pinged            6     11.672  17.951    17.951
    never pinged      0

    Worst predictions
    from  to   predicted ms  actual ms
    far   b          72.049     90.000
    far   a          67.936     80.000
    near  far        58.077     70.000
    a     b          48.328     60.000
    near  b          47.506     50.000

    Triples that no geometry could fit: 0

    """
}

test "a restart has to name exactly one node" with scenarios {
  (names, message) = each(
    ("zed", "there's no node named zed"),
    ("m a", "expected `restart NODE`"),
    ("", "expected `restart NODE`"),
  )
  expect run_tool("-", mirror_and_client + "at 10m restart {names}\n")
    == CommandResult { exit_code: 1, stderr: "roundtrips: line 4: {message}\n" }
}

// The last reply has arrived by 4.99s, so nothing is counted after these restarts, and every route
// would still carry a probe.
test "whichever nodes have just restarted, they're in no pick and no prediction" (
  restarted: [Bool; 5],
  seed: Int,
) {
  var input = access_table([10, 20, 30, 40, 50]), awake = List<Text>()
  for id, has_restarted in restarted {
    if has_restarted { input += "at 4.99s restart n{id}\n" } else { awake.push("n{id}") }
  }

  plan = Plan { ..usual, duration: 5s, seed }
  given = scenario.parse(input)
  run = simulation.run(given, plan)
  picks = report.recommendations(given, plan, run, 5)
  chosen = report.chosen_mirrors(given.names, probing.run(given, plan, run, 5))
  errors = report.prediction_errors(given.names, run, 10)
  others = max(awake.size - 1, 0)
  for name in given.names {
    // Each node has a row of its own among the picks, whether or not it has any.
    expect picks.count(name) == if awake.has(name) { 1 + others } else { 1 }
    expect errors.count(name) == if awake.has(name) { others } else { 0 }
  }

  for name in given.names {
    mirror = table_in(chosen, :chosen).row(name).cell("mirror")
    expect if awake.has(name) and others > 0 { awake.has(mirror) } else { mirror == "(none)" }
  }
}

test "restarts at 0s leave the report alone, even with losses and probes" with scenarios {
  input = cities()
  restarts = scenario.parse(input).names.map(name => "restart {name}\n").join("")
  options = "--duration 20s --probe 2"
  expect report_of(restarts + input, options) == report_of(input, options)
}

// The shorter route draws a back to within 6ms of the origin.
test "a restart that stays within the threshold leaves what's published as it was" with scenarios {
  input = "node a 0 100\nnode b 100 0\nat 20s route a b 1\n"
  options = "--duration 1m --threshold 6ms"
  without = report_of(input, options)
  restarted = report_of(input + "at 59900ms restart a", options)
  row = table_in(restarted, :coordinates).row("a")
  expect row.all_cells() == ["0", "a", "-4.7", "-3.2", "1.6", "1.0", "0.00", "60", "6"]

  kept = ["#", "x ms", "y ms", "z ms", "height ms", "replies", "updates"]
  expect row.cells(kept) == table_in(without, :coordinates).row("a").cells(kept)
  expect listed_for("a", restarted) == [] and listed_for("b", restarted) == []
}

test "a line with an unknown first word is reported, and not an earlier one" with scenarios {
  (input, line) = each(
    ("node a 0 10 20\nnode b 10 0 30\nnod c 20 30 0\n", 3),
    ("# delays\nnode a 0 10\nnode b 11 0\nmirrors zed\n\nlos 5%\nmirror a\n", 6),
  )
  message = "expected `node`, `mirrors`, or a change such as `at 10m loss 5%`"
  expect run_tool("-", input)
    == CommandResult { exit_code: 1, stderr: "roundtrips: line {line}: {message}\n" }
}
