// What a restart does to the report.
import server/scenarios { CommandResult }
import ../main { report_of, run_tool }
import ../mirrors
import ../probing
import ../report
import ../scenario
import ../simulation { Plan, usual }
import ../tables { access_table, cities, pair }
import ./reading { listed_for, table_in }
import ./saved { saved_report }

const near_and_far = """
  node near 0 70 40 50
  node far 70 0 80 90
  node a 40 80 0 60
  node b 50 90 60 0
  mirrors near far

  """

const mirror_and_client = "node m 0 40\nnode a 40 0\nmirrors m\n"

test "a mirror that has just restarted isn't recommended, and gets no recommendations"
    with scenarios {
  input = near_and_far + "at 59900ms restart near"
  printed = report_of(input, "--duration 1m")
  expect not table_in(printed, :recommended).column("mirror").has("near")
  expect listed_for("near", printed) == []
  expect printed == saved_report("restarted-mirror")
}

test "a node that has just restarted doesn't probe, and isn't probed" with scenarios {
  input = near_and_far + "at 59900ms restart near\nat 59950ms restart b"
  printed = report_of(input, "--duration 1m --probe 2 --errors 0")
  chosen = table_in(printed, :chosen)
  expect chosen.row("b").cells(["mirror", "probes"]) == ["(none)", "0"]
  expect chosen.row("a").cells(["mirror", "probes"]) == ["far", "1"]
  expect printed == saved_report("restarted-no-probes")
}

// The last reply has arrived by 4.99s, so nothing is counted after these restarts, and every route
// would still carry a probe.
test "whichever nodes have just restarted, they're in no pick and no prediction" (
  restarted: [Bool; 5],
  seed: Int,
) {
  var input = access_table([10, 20, 30, 40, 50]), awake = List<Text>()
  for id, has_restarted in restarted {
    if has_restarted { input += "at 4.99s restart n{id}\n" } else { awake.push("n{id}") }
  }

  plan = Plan { ..usual, duration: 5s, seed }
  given = scenario.parse(input)
  run = simulation.run(given, plan)
  lists = mirrors.recommend_to_all(run.nodes, given.mirrors, run.history, 5)
  picks = report.recommendations(given.names, lists, run.network)
  chosen = report.chosen_mirrors(given.names, probing.run(run, given.mirrors, 5))
  errors = report.prediction_errors(given.names, run, 10)
  others = max(awake.size - 1, 0)
  for name in given.names {
    // Each node has a row of its own among the picks, whether or not it has any.
    expect picks.count(name) == if awake.has(name) { 1 + others } else { 1 }
    expect errors.count(name) == if awake.has(name) { others } else { 0 }

    mirror = table_in(chosen, :chosen).row(name).cell("mirror")
    expect if awake.has(name) and others > 0 { awake.has(mirror) } else { mirror == "(none)" }
  }
}

test "a ping that's sent at the time of a restart is answered, and counts" with scenarios {
  input = mirror_and_client + "at 59500ms restart a"
  printed = report_of(input, "--duration 1m --threshold 24h --seed 2")
  expect printed.contains("Replies: 120 counted, 0 ignored")
  expect listed_for("a", printed) == [("m", "40.000")]
  expect printed == saved_report("ping-at-restart")
}

test "a second restart with no reply in between isn't another update" with scenarios {
  input = near_and_far + """
    at 29900ms loss 100% near far
    at 29900ms loss 100% near a
    at 29900ms loss 100% near b
    at 50s restart near
    at 40s restart near
    """
  printed = report_of(input, "--duration 1m --errors 0")

  // It had 7 updates before the first restart.
  expect table_in(printed, :coordinates).row("near").cell("updates") == "8"
  expect printed == saved_report("second-restart")
}

test "restarts within the threshold are no updates, and the nodes still make their picks"
    with scenarios {
  input = mirror_and_client + "at 60250ms restart m\nat 120750ms restart a\nat 180250ms restart m"
  printed = report_of(input, "--duration 10m --threshold 24h --probe 1")
  expect table_in(printed, :coordinates).column("updates") == ["0", "0"]
  expect table_in(printed, :chosen).row("a").cell("mirror") == "m"
  expect printed == saved_report("restarts-within-threshold")
}

// The shorter route draws a back to within 6ms of the origin.
test "a restart that stays within the threshold leaves what's published as it was" with scenarios {
  input = pair(100) + "at 20s route a b 1\n"
  options = "--duration 1m --threshold 6ms"
  without = report_of(input, options)
  restarted = report_of(input + "at 59900ms restart a", options)
  row = table_in(restarted, :coordinates).row("a")
  expect row.all_cells() == ["0", "a", "-4.7", "-3.2", "1.6", "1.0", "0.00", "60", "6"]

  kept = ["#", "x ms", "y ms", "z ms", "height ms", "replies", "updates"]
  expect row.cells(kept) == table_in(without, :coordinates).row("a").cells(kept)
  expect listed_for("a", restarted) == [] and listed_for("b", restarted) == []
}

test "a restart at 0s changes nothing, and one at or after the end isn't made" with scenarios {
  input = near_and_far + "restart a\nat 0s restart near\nat 10s restart near\nat 1h restart b"
  printed = report_of(input, "--duration 10s")
  late = "The run ended before 2 changes in the scenario.\n"
  expect printed.contains(late)
  expect printed.replace(late, "") == report_of(near_and_far, "--duration 10s")
  expect printed == saved_report("restarts-at-the-ends")
}

test "restarts at 0s leave the report alone, even with losses and probes" with scenarios {
  input = cities()
  restarts = scenario.parse(input).names.map(name => "restart {name}\n").join("")
  options = "--duration 20s --probe 2"
  expect report_of(restarts + input, options) == report_of(input, options)
}

test "a restarted node jumps to a neighbor that's far from the origin" with scenarios {
  input = """
    node m 0 10 400
    node a 10 0 400
    node far 400 400 0
    mirrors m far
    at 59s restart a
    """
  printed = report_of(input, "--duration 1m --threshold 0s --errors 3")
  (coordinates, axes) = (table_in(printed, :coordinates), ["x ms", "y ms", "z ms"])
  expect coordinates.row("a").cells(axes) == coordinates.row("m").cells(axes)
  expect printed == saved_report("jump")
}

// Until the losses end, a and b hear only from each other, once in every three seconds.
test "a node still jumps after 99 replies from one that restarted with it, but not after 100"
    with scenarios {
  (replies, b_to_c) = each((99, "17.832"), (100, "47.857"))
  healed = 120 + 3 * replies
  input = """
    node a 0 20 10 300
    node b 20 0 20 300
    node c 10 20 0 300
    node d 300 300 300 0
    at 2m restart a
    at 2m restart b
    at 2m loss 100%
    at 2m loss 0% a b
    at 2m loss 0% c d
    at {healed}s loss 0%
    """
  printed = report_of(input, "--duration {healed + 3}s --threshold 0s --top 1 --errors 0")
  expect table_in(printed, :recommended).row("c").cells(["mirror", "predicted ms"]) == ["b", b_to_c]
  expect printed == saved_report("{replies}-replies")
}

test "a restart has to name exactly one node" with scenarios {
  (names, message) = each(
    ("zed", "there's no node named zed"),
    ("m a", "expected `restart NODE`"),
    ("", "expected `restart NODE`"),
  )
  expect run_tool("-", mirror_and_client + "at 10m restart {names}\n")
    == CommandResult { exit_code: 1, stderr: "roundtrips: line 4: {message}\n" }
}
