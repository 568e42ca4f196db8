import ./mirrors
import ./space

pub const usual = Plan {
  duration: 10m,
  interval: 1s,
  neighbors: 16,
  seed: 1,
  settings: node.Settings { timeout: 5s, threshold: 0s },
}

const pair = "node a 0 40\nnode b 40 0\n"

fn Simulation.sent(self) -> Int { @nodes.sum(each_node => each_node.pings_sent) }
fn Simulation.counted(self) -> Int { @nodes.sum(each_node => each_node.replies_counted) }

fn Simulation.error(self, a: NodeId, b: NodeId) -> Duration {
  actual = @delays().between(a, b) else panic("the test has this route")
  (space.predicted_delay(@nodes[a].published, @nodes[b].published) - actual).abs()
}

// A table that fits exactly: 30 nodes on a grid of 20ms squares, with access delays of up to 12ms.
pub fn grid() -> Text {
  var text = ""
  for a in 0..30 {
    text += "node n{a}"
    for b in 0..30 {
      across = 20.0 * F64(a % 6 - b % 6).hypot(F64(a / 6 - b / 6))
      text += if a == b { " 0" } else { " {across + F64(a % 5 * 3 + b % 5 * 3)}" }
    }

    text += "\n"
  }

  text
}

test "on a perfect network, every ping is answered" {
  done = run(scenario.parse(pair), usual)
  expect done.sent() == 1200 and done.counted() == 1200 and done.replies_ignored == 0
  expect done.error(0, 1) == 0s
}

test "pings stop at the end, but their replies still arrive" {
  done = run(scenario.parse(pair), Plan { ..usual, duration: 1001ms })
  expect done.sent() == 3 and done.counted() == 3
}

test "when every message is doubled, one of each four replies counts" {
  done = run(scenario.parse(pair + "duplicate 100%"), Plan { ..usual, interval: 7ms, duration: 7s })
  expect done.sent() == 2000 and done.counted() == 2000 and done.replies_ignored == 6000
  expect done.error(0, 1) == 0s
}

test "nobody moves if every reply is lost or late" {
  (change, ignored) = each(("loss 100%", 0), ("route a b -", 0), ("route a b 5000.001", 1200))
  done = run(scenario.parse(pair + change), usual)
  expect done.counted() == 0 and done.replies_ignored == ignored
  expect done.nodes.all(each_node => each_node.working.coordinate == space.origin)
}

test "nodes follow a route change, and one after the end isn't made" {
  done = run(scenario.parse(pair + "at 5m route a b 150\nat 10m route a b 1"), usual)
  expect done.delays().between(0, 1) == 150ms and done.changes_after_end == 1
  expect done.error(0, 1) == 0s
}

test "a change after the last message is still made" {
  done = run(scenario.parse(pair + "at 9m59.9s route a b 150"), usual)
  expect done.delays().between(0, 1) == 150ms
}

test "a node by itself pings nobody" { expect run(scenario.parse("node a 0"), usual).sent() == 0 }

// With fewer neighbors the springs are slack, and the last few milliseconds take far longer.
test "nodes predict their delays to those that they never met, despite losses" {
  set_time_limit(120s)
  done = run(scenario.parse(grid() + "loss 20%"), Plan { ..usual, duration: 4h, seed: each(1..4) })
  var strangers = 0
  for a in 0..30 {
    expect done.contacts.count(((from, _)) => from == a) == 16 and not done.have_met(a, a)
    for b in 0..a {
      if not done.have_met(a, b) { strangers += 1 }
      expect done.error(a, b) < 2ms
    }
  }

  expect strangers > 50
}

const world: [u8] = embed "../examples/world.txt"

test "in the example, at least 20 of the 24 cities are sent to their nearest mirror" {
  given = scenario.parse(world.utf8_lossy())
  done = run(given, Plan { ..usual, duration: 30m, seed: each(1..6) })
  var right = 0
  for client in 0..24 {
    others = given.mirrors.keys().filter(mirror => mirror != client)
    nearest = others.min_by(mirror => done.delays().between(client, mirror) else 24h)
    if mirrors.recommend(done.nodes, given.mirrors, client, 1)[0].mirror == nearest { right += 1 }
  }

  expect right >= 20
}
