// What --probe adds to the report.
import server/scenarios
import ../main { report_of }
import ../tables { cities, grid, pair, star, triangle }
import ./reading { listed_for, table_in }
import ./saved { saved_report }

const three_mirrors = """
  node east 0 40 70 20 50
  node west 40 0 60 30 25
  node south 70 60 0 55 45
  node a 20 30 55 0 35
  node b 50 25 45 35 0
  mirrors east west south

  """

// Returns a node's chosen mirror, what it measured, and how many probes the node sent.
fn choice_of(client: Str, printed: Str) -> List<Text> {
  table_in(printed, :chosen).row(client).cells(["mirror", "measured ms", "probes"])
}

test "--probe 0 adds no section" with scenarios {
  printed = report_of(pair(10), "--duration 10s --probe 0 --errors 0 --triples 0")
  expect not printed.contains("Chosen mirrors") and not printed.contains("Extra delay")
  expect printed == saved_report("probe-0")
}

test "--probe changes nothing else in the report" with scenarios {
  input = cities() + each("", "loss 30%\nduplicate 50%", "at 15s loss 100%")
  options = "--duration 20s --neighbors 3 {each("", "--timeout 100ms --top 1 --seed 2")}"
  sections = report_of(input, "{options} --probe {each(1, 3, 100)}").split_text("\n\n").list()
  expect sections[3].starts_with("Chosen mirrors\n")
  expect sections[4].starts_with("Extra delay over the nearest mirror\n")
  expect (copy sections[..3] + sections[5..]).join("\n\n") == report_of(input, options)
}

test "each node has a row for its chosen mirror, and the probes are totaled" with scenarios {
  expect report_of(pair(32) + "mirrors a", "--duration 10s --probe 1").contains("""

    Chosen mirrors
    node  mirror  measured ms  probes
    a     (none)            -       0
    b     a            32.000       1
    Probes: 1 sent, 1 answered.

    """)
  expect report_of(grid() + "at 2s loss 100%", "--duration 3s --probe 1")
    .contains("\nProbes: 2,610 sent, 0 answered.\n")
}

test "a node chooses among the mirrors that it probed, past --top" with scenarios {
  input = three_mirrors + """
    at 59s route a east 34
    at 59s route a south 5
    """
  printed = report_of(input, "--duration 1m --top 1 --probe 2 --errors 0 --triples 0")
  expect listed_for("a", printed) == [("east", "34.000")]
  expect choice_of("a", printed) == ["west", "30.000", "2"]
  expect printed == saved_report("past-top")
}

test "a mirror that's cut off or loses everything gets three probes" with scenarios {
  input = three_mirrors + """
    at 30s route a east -
    at 30s loss 100% b west
    at 1m route a east 1
    at 1m loss 100%
    """
  printed = report_of(input, "--duration 1m --probe 1 --errors 0 --triples 0")

  // Each sends three probes to its first recommendation, and one to its second.
  expect choice_of("a", printed) == ["west", "30.000", "4"]
  expect choice_of("b", printed) == ["east", "50.000", "4"]
  expect printed == saved_report("three-probes")
}

test "a mirror that never had a route is passed over with no probe" with scenarios {
  input = star + """
    mirrors hub b
    at 900ms route a b 7
    at 1s route c b 7
    """
  printed = report_of(input, "--duration 1s --seed 22 --probe 2 --errors 0 --triples 0")

  // The route from a to b came in time, and the one from c didn't.
  expect choice_of("a", printed) == ["b", "7.000", "2"]
  expect choice_of("c", printed) == ["hub", "80.000", "1"]
  expect printed == saved_report("passed-over")
}

test "a probe's reply counts once, and only up to the timeout" with scenarios {
  input = three_mirrors + """
    duplicate 100%
    at 59s route a east 150
    at 59s route a west 100.001
    at 59s route a south 100
    """
  printed =
    report_of(input, "--duration 1m --timeout 100ms --top 3 --probe 2 --errors 0 --triples 0")
  expect choice_of("a", printed) == ["south", "100.000", "7"]
  expect printed.contains("Probes: 15 sent, 9 answered.")
  expect printed == saved_report("probe-timeout")
}

test "with the longest timeout, equal measurements go by node number" with scenarios {
  input = three_mirrors + "at 59999ms route b east 25"
  printed =
    report_of(input, "--duration 1m --top 3 --timeout 1000y --probe 10 --errors 0 --triples 0")
  expect listed_for("b", printed)[..2] == [("west", "25.000"), ("east", "25.000")]
  expect choice_of("b", printed) == ["east", "25.000", "3"]
  expect printed == saved_report("equal-measurements")
}

test "probing puts a wrong recommendation right, despite losses and duplicates" with scenarios {
  input = """
    node east 0 40 70 20 50 65
    node west 40 0 60 30 25 45
    node south 70 60 0 55 45 30
    node a 20 30 55 0 35 50
    node b 50 25 45 35 0 25
    node c 65 45 30 50 25 0
    mirrors east west south
    loss 20%
    duplicate 30%
    """
  options = "--duration 2m --interval 500ms --neighbors 2 --seed 7 --top 1 --probe 2 --errors 3"
  printed = report_of(input, options)
  expect listed_for("west", printed) == [("south", "60.000")]
  expect choice_of("west", printed) == ["east", "40.000", "3"]
  expect printed == saved_report("lossy-probes")
}

test "a first recommendation and a choice are each judged by the actual delays" with scenarios {
  // Nothing is published, so each node is recommended the lowest number first.
  expect report_of(triangle, "--duration 10s --threshold 1h --probe 2").contains("""

    Extra delay over the nearest mirror
    pick         nearest  further  failed  mean ms  90% ms  worst ms
    recommended        2        1       0    9.833  29.500    29.500
    chosen             3        0       0    0.000   0.000     0.000

    """)
}

test "only nodes with a mirror in reach are judged, even if it has no prediction" with scenarios {
  input = """
    node m 0 10 10 -
    node a 10 0 - -
    node b 10 - 0 -
    node c - - - 0
    mirrors m
    loss 100% b m
    at 9999ms loss 100% a m
    at 9999ms loss 0%
    """
  printed = report_of(input, "--duration 10s --probe 3 --errors 0 --triples 0")

  // Only b has m in reach, and it has no pick.
  for pick in ["recommended", "chosen"] {
    counts = table_in(printed, :extra_delay).row(pick).cells(["nearest", "further", "failed"])
    expect counts == ["0", "0", "1"]
  }

  expect printed == saved_report("in-reach")
}
