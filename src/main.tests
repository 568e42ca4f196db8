// These tests run the real main on a simulated machine.
import server/scenarios { CommandResult, run_command, start_command }
import ./tables { cities, grid, pair, triangle }
import ./command/reading { table_in }

// Runs the command on a new machine, whose only file is `triangle`.
pub fn run_tool(arguments: Str, input: [u8] = []) -> CommandResult {
  var result: CommandResult? = none
  scenarios.run(main, autostart: false, files: [("triangle", triangle)], () => {
    result = run_command(arguments, input)
  })

  result else panic("the scene has run")
}

// Runs a scenario that has to succeed, and returns its report.
pub fn report_of(input: Str, options: Str = "") -> Text {
  result = run_tool("- {options}", input)
  expect result.exit_code == 0 and result.stderr == ""
  result.stdout
}

test "a mistake in the scenario exits with 1, and a missing file with 2" with scenarios {
  expect run_tool("-", "\nnode a 5") == CommandResult {
    exit_code: 1,
    stderr: "roundtrips: line 2: a node's delay to itself has to be 0 or -\n",
  }

  expect run_tool("-", "")
    == CommandResult { exit_code: 1, stderr: "roundtrips: there are no `node` lines\n" }
  expect run_tool("x")
    == CommandResult { exit_code: 2, stderr: "roundtrips: \"x\": no such file or folder\n" }
}

test "a scenario is read from a file as it is from standard input" with scenarios {
  expect run_tool("triangle") == CommandResult { exit_code: 0, stdout: report_of(triangle) }
}

test "a scenario that isn't UTF-8 exits with 1" with scenarios {
  expect run_tool("-", concat(["node ", [0xff], " 0"]))
    == CommandResult { exit_code: 1, stderr: "roundtrips: the scenario isn't UTF-8\n" }
}

// This one can't use `run_tool`, since it closes the output while the command is running.
test "a report that can't be written exits with 3" with scenarios {
  scenarios.run(main, autostart: false, () => {
    tool = start_command("- --duration 1s")
    tool.close_output()
    tool.type_text(triangle)
    tool.close_input()
    expect tool.wait_for_exit(1m) == 3
    expect tool.stderr().starts_with("roundtrips: the report is incomplete: ")
  })
}

test "the seed decides the report" with scenarios {
  lossy = triangle + "loss 30%\nduplicate 30%"
  first = report_of(lossy, "--duration 1m --seed 7")
  expect first == report_of(lossy, "--duration 1m --seed 7")
  expect first != report_of(lossy, "--duration 1m --seed 8")
}

test "an option that's out of range exits with 2" with scenarios {
  for option in [
    "duration=0s", "duration=1001y", "interval=0s", "timeout=-1s", "threshold=-1ms",
    "neighbors=0", "top=0",
  ] {
    result = run_tool("triangle --{option}")
    expect result.exit_code == 2 and result.stderr.contains("--{option.cut('=').0}")
  }
}

test "a reply counts up to --timeout, whether that's short or long" with scenarios {
  (option, milliseconds) =
    each(("--timeout 1ms", 1), ("--timeout 40ms", 40), ("", 5000), ("--timeout 2h", 7_200_000))
  options = "--duration 3s {option}"
  in_time = report_of(pair(32) + "route a b {milliseconds}", options)
  expect in_time.contains("Replies: 6 counted, 0 ignored")

  late = report_of(pair(32) + "route a b {milliseconds}.001", options)
  expect late.contains("Replies: 0 counted, 6 ignored")
}

test "--duration and --interval set the number of pings" with scenarios {
  (options, line) = each(
    ("", "2 nodes sent 3,600 pings in 30m0s."),
    ("--duration 1s --interval 10ms", "2 nodes sent 200 pings in 1s."),
    ("--duration 48h --interval 1h", "2 nodes sent 96 pings in 48h0m0s."),
  )
  expect report_of(pair(32), options).lines()[0] == line
}

test "half of the nodes ping in half of a short interval" with scenarios {
  expect report_of(grid(), "--interval 20us --duration 10us").lines()[0]
    == "30 nodes sent 15 pings in 10µs."
}

// The 30 nodes of the grid, with one route so slow that each of the other 28 nodes is a shortcut.
fn crowd() -> Text { grid() + "route n0 n29 1000\n" }

test "--neighbors limits the pairs that ping" with scenarios {
  neighbors = each(1, 3, 16, 29, 100)
  printed = report_of(crowd(), "--duration 40s --neighbors {neighbors}")
  pinged =
    table_in(printed, :errors).row("pinged").cell("count").to_int() else panic("it's a count")

  // Two nodes may choose each other. With 29 neighbors, they all do.
  expect 15 * min(neighbors, 29) <= pinged <= min(30 * neighbors, 435)
}

test "--top, --errors and --triples each set the length of their own list" with scenarios {
  (options, mirrors, errors, impossible) = each(
    ("", 2, 5, 5),
    ("--top 1 --errors 0 --triples 2", 1, 0, 2),
    ("--top 3 --errors 2 --triples 0", 3, 2, 0),
    ("--top 7 --errors 11 --triples 9", 7, 11, 9),
    ("--top 1000 --errors 1000 --triples 1000", 29, 435, 28),
  )
  printed = report_of(crowd(), "--duration 5s {options}")
  expect table_in(printed, :recommended).rows.size == 30 * mirrors
  expect table_in(printed, :worst).rows.size == errors
  expect table_in(printed, :triples).rows.size == impossible
  expect printed.contains("could fit: 28\n")
}

test "the other options default to 16 neighbors, a threshold of 2ms and seed 1" with scenarios {
  plain = report_of(crowd(), "--duration 20s")
  expect plain == report_of(crowd(), "--duration 20s --neighbors 16 --threshold 2ms --seed 1")
}

test "the example ends as README.md says" with scenarios {
  expect report_of(cities()).ends_with("""
    Triples that no geometry could fit: 2
    from   to     via        direct ms  detour ms
    seoul  tokyo  singapore    190.000    146.000
    seoul  tokyo  mumbai       190.000    189.000

    """)
}

test "probing the example goes as README.md says" with scenarios {
  printed = report_of(cities(), "--probe 3")
  expect printed.contains("""
    Chosen mirrors
    node       mirror     measured ms  probes
    seattle    san-jose        20.000       3

    """)
  expect printed.contains("""
    sydney     singapore       94.000       3
    Probes: 73 sent, 72 answered.

    Extra delay over the nearest mirror
    pick         nearest  further  failed  mean ms  90% ms  worst ms
    recommended       22        2       0    0.958   0.000    21.000
    chosen            24        0       0    0.000   0.000     0.000

    """)
}

test "a bad --probe is refused as a bad --errors is" with scenarios {
  value = each("-1", "x", "1.5", "99999999999999999999", "72057594037927937")
  message = run_tool("triangle --errors {value}").stderr.replace("--errors", "--probe")
  expect run_tool("triangle --probe {value}") == CommandResult { exit_code: 2, stderr: message }
}

test "a line with an unknown first word is reported, and not an earlier one" with scenarios {
  (input, line) = each(
    ("node a 0 10 20\nnode b 10 0 30\nnod c 20 30 0\n", 3),
    ("# delays\nnode a 0 10\nnode b 11 0\nmirrors zed\n\nlos 5%\nmirror a\n", 6),
  )
  message = "expected `node`, `mirrors`, or a change such as `at 10m loss 5%`"
  expect run_tool("-", input)
    == CommandResult { exit_code: 1, stderr: "roundtrips: line {line}: {message}\n" }
}
