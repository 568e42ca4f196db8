import ./history { full_mesh }
import ./scenario
import ./simulation { Plan, usual }
import ./tables { even_table, grid }
import ./worlds { MirrorCount, World }

fn plan_with(timeout: Duration, seed: Int = 1) -> Plan {
  Plan { ..usual, duration: 10s, seed, settings: node.Settings { timeout, threshold: 0s } }
}

fn probe(text: Str, plan: Plan, wanted: Size) -> List<Prober> {
  given = scenario.parse(text)
  run(simulation.run(given, plan), given.mirrors, wanted)
}

// 30 nodes that are all 10ms apart, and all have predictions, when `changes` are made at the end.
fn crowd_with(changes: [Str]) -> Text {
  even_table(30, 10.0) + changes.map(change => "at 9999999us {change}\n").join("")
}

const longest = 1000 * 365 * 24h

test "where nothing answers, every mirror gets three probes, whatever the timeout" {
  for prober in probe(crowd_with(["loss 100%"]), plan_with(each(10ms, 5s, longest)), 1) {
    expect prober.probes_sent == 29 * 3 and prober.chosen is none
  }
}

// The timeouts before it add up to 84,000 years, which is more than a Duration holds.
test "the last mirror is timed exactly, after the longest timeouts at all the others" {
  plan = plan_with(longest)
  last = mirrors.recommend(
    simulation.run(scenario.parse(crowd_with([])), plan).nodes,
    Set.of(List.filled_by(30, id => id)),
    full_mesh(30),
    0,
    29,
  )[28].mirror
  prober = probe(crowd_with(["loss 100%", "loss 0% n0 n{last}"]), plan, 1)[0]
  expect prober.chosen?.mirror == last and prober.chosen?.measured == 10ms
  expect prober.probes_sent == 28 * 3 + 1
}

// Half of the probes get through both ways, so 7 in 8 mirrors answer, after 1.75 probes on average.
test "a probe that's lost is sent again, and the new one is timed from when it was sent" {
  probers = probe(crowd_with(["loss 29.3%"]), plan_with(5s, seed: each(1..4)), 29)
  expect probers.all(prober => prober.chosen?.measured == 10ms)
  expect 725 <= probers.sum(prober => prober.probes_answered) <= 795  // of 870
  expect 1450 <= probers.sum(prober => prober.probes_sent) <= 1595
}

test "a probe that's answered only by way of a duplicate measures more than the delay" {
  text = crowd_with(["loss 50%", "duplicate 100%"])
  timeout = each(15ms, 5s)
  times = probe(text, plan_with(timeout), 1).filter_map(prober => prober.chosen?.measured)
  expect times.size == 30 and times.all(time => 10ms <= time <= min(timeout, 20ms))
  expect times.has(10ms) and times.any(time => time > 10ms)
}

test "with every mirror probed on a perfect network, each node chooses its nearest" {
  table = scenario.parse(grid()).delays
  for client, prober in probe(grid(), plan_with(5s), 1000) {
    expect prober.probes_sent == 29 and prober.probes_answered == 29
    expect prober.chosen?.measured == table.rows[client].filter_map(delay => delay).min()
  }
}

// The model is written from README.md's "Probing", and shares only the order of the mirrors with
// the code.
test "probing agrees with a model that has no clock and no messages" (
  world: World,
  wanted: MirrorCount,
) {
  given = scenario.parse(world.text())
  done = simulation.run(given, world.plan())
  probers = run(done, given.mirrors, wanted)
  expect probers.size == 5
  for client, prober in probers {
    var sent = 0, answers = List<(Duration, NodeId)>()
    for pick in mirrors.recommend(done.nodes, given.mirrors, full_mesh(5), client, 99) {
      if answers.size == wanted or not world.had_route(client, pick.mirror) { continue }
      if world.reach(client, pick.mirror) is some(delay) {
        answers.push((delay, pick.mirror))
        sent += 1
      } else {
        sent += 3
      }
    }

    expect prober.probes_sent == sent and prober.probes_answered == answers.size
    expect prober.chosen?.measured == answers.min().map(best => best.0)
    expect prober.chosen?.mirror == answers.min().map(best => best.1)
  }
}
