// What each option does, and which values are refused.
import server/scenarios { CommandResult }
import ../main { report_of, run_tool }
import ../tables { grid, pair, triangle }
import ./reading { table_in }

test "an option that's out of range exits with 2" with scenarios {
  for option in [
    "duration=0s", "duration=1001y", "interval=0s", "timeout=-1s", "threshold=-1ms",
    "neighbors=0", "top=0",
  ] {
    result = run_tool("triangle --{option}")
    expect result.exit_code == 2 and result.stderr.contains("--{option.cut('=').0}")
  }
}

test "a bad --probe is refused as a bad --errors is" with scenarios {
  value = each("-1", "x", "1.5", "99999999999999999999", "72057594037927937")
  message = run_tool("triangle --errors {value}").stderr.replace("--errors", "--probe")
  expect run_tool("triangle --probe {value}") == CommandResult { exit_code: 2, stderr: message }
}

test "--duration and --interval set the number of pings" with scenarios {
  (options, line) = each(
    ("", "2 nodes sent 3,600 pings in 30m0s."),
    ("--duration 1s --interval 10ms", "2 nodes sent 200 pings in 1s."),
    ("--duration 48h --interval 1h", "2 nodes sent 96 pings in 48h0m0s."),
  )
  expect report_of(pair(32), options).lines()[0] == line
}

test "half of the nodes ping in half of a short interval" with scenarios {
  expect report_of(grid(), "--interval 20us --duration 10us").lines()[0]
    == "30 nodes sent 15 pings in 10µs."
}

test "a reply counts up to --timeout, whether that's short or long" with scenarios {
  (option, milliseconds) =
    each(("--timeout 1ms", 1), ("--timeout 40ms", 40), ("", 5000), ("--timeout 2h", 7_200_000))
  options = "--duration 3s {option}"
  in_time = report_of(pair(32) + "route a b {milliseconds}", options)
  expect in_time.contains("Replies: 6 counted, 0 ignored")

  late = report_of(pair(32) + "route a b {milliseconds}.001", options)
  expect late.contains("Replies: 0 counted, 6 ignored")
}

test "the seed decides the report" with scenarios {
  lossy = triangle + "loss 30%\nduplicate 30%"
  first = report_of(lossy, "--duration 1m --seed 7")
  expect first == report_of(lossy, "--duration 1m --seed 7")
  expect first != report_of(lossy, "--duration 1m --seed 8")
}

// The 30 nodes of the grid, with one route so slow that each of the other 28 nodes is a shortcut.
fn crowd() -> Text { grid() + "route n0 n29 1000\n" }

test "--neighbors limits the pairs that ping" with scenarios {
  neighbors = each(1, 3, 16, 29, 100)
  printed = report_of(crowd(), "--duration 40s --neighbors {neighbors}")
  pinged =
    table_in(printed, :errors).row("pinged").cell("count").to_int() else panic("it's a count")

  // Two nodes may choose each other. With 29 neighbors, they all do.
  expect 15 * min(neighbors, 29) <= pinged <= min(30 * neighbors, 435)
}

test "--top, --errors and --triples each set the length of their own list" with scenarios {
  (options, mirrors, errors, impossible) = each(
    ("", 2, 5, 5),
    ("--top 1 --errors 0 --triples 2", 1, 0, 2),
    ("--top 3 --errors 2 --triples 0", 3, 2, 0),
    ("--top 7 --errors 11 --triples 9", 7, 11, 9),
    ("--top 1000 --errors 1000 --triples 1000", 29, 435, 28),
  )
  printed = report_of(crowd(), "--duration 5s {options}")
  expect table_in(printed, :recommended).rows.size == 30 * mirrors
  expect table_in(printed, :worst).rows.size == errors
  expect table_in(printed, :triples).rows.size == impossible
  expect printed.contains("could fit: 28\n")
}

test "the other options default to 16 neighbors, a threshold of 2ms and seed 1" with scenarios {
  plain = report_of(crowd(), "--duration 20s")
  expect plain == report_of(crowd(), "--duration 20s --neighbors 16 --threshold 2ms --seed 1")
}
