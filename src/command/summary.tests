// The lines at the top of the report.
import server/scenarios
import ../main { report_of }
import ../node
import ../report
import ../scenario
import ../simulation { Plan, usual }
import ../tables { Access, access_table, pair, triangle }
import ./reading { table_in }
import ./saved { saved_report }

test "the replies that were counted and ignored are totaled" with scenarios {
  // Each ping between a and b gets four replies, and c is cut off.
  input = triangle + "duplicate 100%\nloss 100% a c\nroute b c -"
  printed = report_of(input, "--duration 20m")
  expect printed.starts_with("""
    3 nodes sent 3,600 pings in 20m0s.
    Replies: 1,200 counted, 3,600 ignored as repeated or late.

    """)
  expect table_in(printed, :coordinates).column("replies") == ["600", "600", "0"]
}

test "the summary says when the delays are too short for the threshold" with scenarios {
  input = """
    node rack1 0 0.4
    node rack2 0.4 0
    """
  printed = report_of(input, "--duration 10s")
  expect printed.contains("\n2 nodes never moved past the threshold. Try a lower --threshold.\n")
  expect printed == saved_report("under-threshold")
}

test "one node that never moved is reported after the changes that weren't made" with scenarios {
  input = pair(34) + "at 1m loss 5%"
  printed = report_of(input, "--duration 1s --seed 12")
  expect printed.contains("""
    The run ended before 1 change in the scenario.
    1 node never moved past the threshold. Try a lower --threshold.
    """)
  expect printed == saved_report("one-unmoved")
}

test "the summary counts the nodes whose rows show a reply but no update" (
  access: Access,
  threshold: u8,
  seed: Int,
) {
  given = scenario.parse(access_table(access))
  settings = node.Settings { timeout: 5s, threshold: Int(threshold) * 50us }
  plan = Plan { ..usual, duration: 3s, seed, settings }
  run = simulation.run(given, plan)
  rows = table_in(report.coordinates(given.names, run), :coordinates).rows
  advice = "never moved past the threshold. Try a lower --threshold."
  expected = match rows.count(row => row.cell("replies") != "0" and row.cell("updates") == "0") {
    0 => ""
    1 => "1 node {advice}\n"
    several => "{several} nodes {advice}\n"
  }

  expect report.summary(plan.duration, run).cut_text("repeated or late.\n").1 == expected
}
