import vectors { vec3 }
import ./mirrors
import ./network { Message }
import ./space
import ./tables { cities, even_table, grid, pair, route_number, table_text }

pub const usual = Plan {
  duration: 10m,
  interval: 1s,
  neighbors: 16,
  seed: 1,
  settings: node.Settings { timeout: 5s, threshold: 0s },
}

fn Simulation.sent(self) -> Int { @nodes.sum(each_node => each_node.pings_sent) }
fn Simulation.counted(self) -> Int { @nodes.sum(each_node => each_node.replies_counted) }

fn Simulation.error(self, a: NodeId, b: NodeId) -> Duration {
  actual = @delays().between(a, b) else panic("the test has this route")
  (space.predicted_delay(@nodes[a].published, @nodes[b].published) - actual).abs()
}

fn neighbors_in(given: Scenario, plan: Plan) -> List<List<NodeId>> {
  choose_neighbors(Simulation.new(given, plan).history, plan)
}

test "on a perfect network, every ping is answered" {
  done = run(scenario.parse(pair(40)), usual)
  expect done.sent() == 1200 and done.counted() == 1200 and done.replies_ignored == 0
  expect done.error(0, 1) == 0s
}

test "pings stop at the end, but their replies still arrive" {
  done = run(scenario.parse(pair(40)), Plan { ..usual, duration: 1001ms })
  expect done.sent() == 3 and done.counted() == 3
}

test "the nodes ping at an even rate, however the interval divides among them" (
  nodes: Short,
  interval: u8,
  duration: u8,
) {
  (count, period, end) = (Int(nodes) + 2, Int(interval) + 1, Int(duration) + 1)
  unit = each(1us, 1000 * 24h)  // The second is near the limit on --interval.
  given = scenario.parse(even_table(count, 1.0))
  done = run(given, Plan { ..usual, interval: period * unit, duration: end * unit })
  expect done.sent() == (count * end).ceil_div(period)
}

test "when every message is doubled, one of each four replies counts" {
  done =
    run(scenario.parse(pair(40) + "duplicate 100%"), Plan { ..usual, interval: 7ms, duration: 7s })
  expect done.sent() == 2000 and done.counted() == 2000 and done.replies_ignored == 6000
  expect done.error(0, 1) == 0s
}

test "nobody moves if every reply is lost or late" {
  (change, ignored) = each(("loss 100%", 0), ("route a b -", 0), ("route a b 5000.001", 1200))
  done = run(scenario.parse(pair(40) + change), usual)
  expect done.counted() == 0 and done.replies_ignored == ignored
  expect done.nodes.all(each_node => each_node.working.coordinate == space.origin)
}

test "nodes follow a route change, and one after the end isn't made" {
  done = run(scenario.parse(pair(40) + "at 5m route a b 150\nat 10m route a b 1"), usual)
  expect done.delays().between(0, 1) == 150ms and done.changes_after_end == 1
  expect done.error(0, 1) == 0s
}

test "a change after the last message is still made" {
  done = run(scenario.parse(pair(40) + "at 9m59.9s route a b 150"), usual)
  expect done.delays().between(0, 1) == 150ms
}

// a pings at 0s, b answers at 20ms, and the reply arrives at 40ms. b's first turn is after the end.
test "a restart comes before what its node sends or receives at the same time" {
  (time, counted, since_start) = each(
    ("0s", 1, 1),
    ("1us", 0, 0),
    ("40ms", 0, 0),
    ("40.001ms", 1, 0),
    ("99.999ms", 1, 0),
    ("100ms", 1, 1),
  )
  done = run(scenario.parse(pair(40) + "at {time} restart a"), Plan { ..usual, duration: 100ms })
  expect done.counted() == counted and done.replies_ignored == 1 - counted
  expect done.nodes[0].replies_since_start == since_start
}

test "a restart at or after the end isn't made, even while a reply is on its way" {
  given = scenario.parse(pair(40) + "at {each("10ms", "30ms", "40ms")} restart a")
  done = run(given, Plan { ..usual, duration: 10ms })
  expect done.nodes[0].replies_since_start == 1 and done.changes_after_end == 1
}

test "nodes learn their places again after a restart" {
  lines = each("at 5m restart a", "at 5m restart a\nat 5m restart b")
  done = run(scenario.parse(pair(40) + lines), usual)
  expect done.sent() == 1200 and done.counted() == 1200 and done.nodes[0].replies_since_start == 300
  expect done.error(0, 1) == 0s
}

// Nobody pings c, so the other two have no way to learn where the old map was.
test "a node follows its neighbors when they have all restarted together" {
  line = "node a 0 40 10\nnode b 40 0 50\nnode c 10 50 0\n"
  given =
    scenario.parse(line + "route a c 500\nat 5m route a c 10\nat 5m restart a\nat 5m restart b")
  seed = List
      .filled_by(100, id => id)
      .first_where(
        seed => neighbors_in(given, Plan { ..usual, neighbors: 1, seed }) == [[1], [0], [0]]
      )
    else panic("one seed in eight has these neighbors")
  done = run(given, Plan { ..usual, duration: 20m, neighbors: 1, seed })
  expect done.error(0, 1) == 0s and done.error(0, 2) < 1ms
}

test "a node by itself pings nobody" { expect run(scenario.parse("node a 0"), usual).sent() == 0 }

// With fewer neighbors the springs are slack, and the last few milliseconds take far longer.
test "nodes predict their delays to those that they never met, despite losses" {
  set_time_limit(120s)
  done = run(scenario.parse(grid() + "loss 20%"), Plan { ..usual, duration: 4h, seed: each(1..4) })
  var strangers = 0
  for a in 0..30 {
    expect done.contacts.count(((from, _)) => from == a) == 16 and not done.have_met(a, a)
    for b in 0..a {
      if not done.have_met(a, b) { strangers += 1 }
      expect done.error(a, b) < 2ms
    }
  }

  expect strangers > 50
}

// Each shape is a choice of the corners of a 100ms cube, whose bits are their x, y and z.
test "a few nodes learn a table that fits to within 5ms, from each of 40 seeds" {
  corners: List<Int> = each([0, 1, 3, 2], [0, 1, 2, 4], [0, 1, 2, 3, 4], [0, 1, 2, 3, 4, 5, 6, 7])
  points = corners.map(bits => vec3(F64(bits % 2), F64(bits / 2 % 2), F64(bits / 4)).scale(100.0))
  given = scenario.parse(table_text(points.size, (a, b) => space.distance(points[a], points[b])))
  for seed in 1..=40 {
    done = run(given, Plan { ..usual, duration: 30m, seed })
    for a in 0..points.size {
      for b in 0..a { expect done.error(a, b) < 5ms }
    }
  }
}

// A spring acts along the line between its ends, so nodes that start out in a plane stay in it.
test "four nodes spread out in all three dimensions" (delay: u8, neighbors: Four, seed: Int) {
  side = F64(delay) + 1.0
  given = scenario.parse(even_table(4, side))
  done = run(given, Plan { ..usual, duration: 3s, neighbors: Int(neighbors) + 1, seed })
  [a, b, c, d] = done.nodes.map(each_node => each_node.published.position) else panic("4 nodes")

  // In a plane, rounding leaves a volume of about 1e-19. Out of one, it's about 1e-3.
  expect (b - a).cross(c - a).dot(d - a).abs() / side.powi(3) > 1e-14
}

test "in the example, at least 20 of the 24 cities are sent to their nearest mirror" {
  given = scenario.parse(cities())
  done = run(given, Plan { ..usual, duration: 30m, seed: each(1..6) })
  var right = 0
  for client in 0..24 {
    others = given.mirrors.keys().filter(mirror => mirror != client)
    nearest = others.min_by(mirror => done.delays().between(client, mirror) else 24h)
    if mirrors.recommend(done.nodes, given.mirrors, done.history, client, 1)[0].mirror == nearest {
      right += 1
    }
  }

  expect right >= 20
}

test "each node has as many different neighbors as were asked for, and anyone may be chosen" {
  (count, neighbors) = (each(1, 2, 5, 60), each(1, 3, 20, 100))
  given = scenario.parse(even_table(count, 1.0))
  var chosen = Set<NodeId>()
  for seed in 1..=20 {
    for id, choices in neighbors_in(given, Plan { ..usual, neighbors, seed }) {
      expect choices.size == min(neighbors, count - 1) and Set.of(choices).size == choices.size
      expect not choices.has(id)
      chosen.extend(choices)
    }
  }

  expect chosen.size == if count == 1 { 0 } else { count }
}

test "with a full table, a seed always chooses the same neighbors, in the same order" {
  changes = each("", "route n0 n3 -\nat 1s route n1 n0 9\nloss 100% n2 n4")
  given = scenario.parse(even_table(5, 1.0) + changes)
  expect neighbors_in(given, Plan { ..usual, neighbors: 2, seed: 7 })
    == [[3, 2], [4, 0], [4, 0], [0, 1], [1, 0]]
  expect neighbors_in(given, Plan { ..usual, seed: 7 })
    == [[3, 2, 4, 1], [4, 0, 3, 2], [1, 0, 4, 3], [4, 0, 2, 1], [1, 2, 0, 3]]
}

test "the seed chooses the losses, which don't affect who the neighbors are" {
  lossy = scenario.parse(pair(40) + "loss 50%")
  counts = [1, 2, 3, -1, -2].map(seed => run(lossy, Plan { ..usual, seed }).counted())
  expect Set.of(counts).size > 2

  plan = Plan { ..usual, duration: 5s, neighbors: 3 }
  expect run(scenario.parse(grid() + "loss 100%"), plan).contacts
    == run(scenario.parse(grid()), plan).contacts
}

// A slow model of a run of four nodes, written from NOTES.md. It has its own network and clock, and
// shares only the nodes and their choice of neighbors with the real one. Times are in milliseconds,
// and so small that pings, arrivals, changes, restarts and timeouts often fall together.
type Four = u8 where it <= 3
type Short = u8 where it <= 15
data Reroute { at: u8, a: Four, b: Four, half_trip: Short? }
data Reboot { at: u8, id: Four }
data Flight { arrives: Int, message: Message }

// The routes that are in the table, which each have a round trip of 4ms. The rest are dashes.
type Links = [Bool; 6]

fn is_linked(links: Links, a: NodeId, b: NodeId) -> Bool { a != b and links[route_number(a, b)] }

fn Reroute.joins(self, a: NodeId, b: NodeId) -> Bool {
  (@a == a and @b == b) or (@a == b and @b == a)
}

fn four_nodes(links: Links, reroutes: [Reroute]) -> Text {
  var text = table_text(4, (a, b) => if is_linked(links, a, b) { 4.0 } else { none })
  for change in reroutes {
    delay = if change.half_trip is some(half) { "{half * 2}" } else { "-" }
    text += "at {change.at}ms route n{change.a} n{change.b} {delay}\n"
  }

  text
}

data Model {
  links: Links,
  reroutes: List<Reroute>,
  reboots: List<Reboot>,
  end: Int,
  nodes: List<Node>,
  flights: List<Flight> = [],
  contacts: Set<(NodeId, NodeId)> = Set(),
  ignored: Int = 0,
}

fn Model.half_trip(self, a: NodeId, b: NodeId, now: Int) -> Int? {
  var half: Int? = if is_linked(@links, a, b) { 2 } else { none }, since = 0
  for change in @reroutes {
    if change.joins(a, b) and since <= change.at <= now and change.at < @end {
      half = change.half_trip.map(time => Int(time))
      since = change.at
    }
  }

  half
}

fn Model.send(edit self, from: NodeId, to: NodeId, message: Message, now: Int) {
  if @half_trip(from, to, now) is some(half) {
    @flights.push(Flight { arrives: now + half, message })
  }
}

fn Model.hand_over(edit self, now: Int) {
  while @flights.find_where(flight => flight.arrives == now) is some(first) {
    match @flights.remove(first).message {
      :ping(ping) => @send(ping.to, ping.from, :reply(@nodes[ping.to].answer(ping)), now)
      :reply(reply) => if @nodes[reply.to].receive(reply, now * 1ms) is none { @ignored += 1 }
    }
  }
}

fn Model.play(edit self, neighbors: [List<NodeId>], gap: Int) {
  for now in 0..@end + 40 {  // That leaves time for the slowest round trip.
    for reboot in @reboots {
      if reboot.at == now and now < @end { @nodes[reboot.id].restart() }
    }

    @hand_over(now)
    (round, from) = (now / gap / 4, now / gap % 4)
    if now < @end and now % gap == 0 and not neighbors[from].is_empty() {
      to = neighbors[from][round % neighbors[from].size]
      _ = @contacts.add((from, to))
      @send(from, to, :ping(@nodes[from].ping(to, now * 1ms)), now)
      @hand_over(now)
    }
  }
}

test "a run agrees with a model that steps through each millisecond" (
  drawn_links: Links,
  changes: List<Reroute>,
  drawn_reboots: List<Reboot>,
  duration: u8,
  gap: Four,
  neighbors: Four,
  timeout: Short,
  seed: Int,
) {
  reroutes = changes.filter(change => change.a != change.b)
  links = each([true; 6], drawn_links)
  reboots = if each(false, true) { drawn_reboots } else { List<Reboot>() }
  lines = reboots.map(reboot => "at {reboot.at}ms restart n{reboot.id}\n")
  given = scenario.parse(four_nodes(links, reroutes) + lines.join(""))
  end = Int(duration) + 1
  plan = Plan {
    duration: end * 1ms,
    interval: (Int(gap) + 1) * 4ms,
    neighbors: Int(neighbors) + 1,
    seed,
    settings: node.Settings { timeout: (Int(timeout) + 1) * 2ms, threshold: 500us },
  }

  nodes = List.filled_by(4, id => Node.new(id, plan.settings, random.stream(seed, 2 + id)))
  var model = Model { links, reroutes, reboots, end, nodes }
  model.play(neighbors_in(given, plan), gap + 1)

  done = run(given, plan)
  expect done.replies_ignored == model.ignored
  expect done.changes_after_end
    == reroutes.count(change => change.at >= end) + reboots.count(reboot => reboot.at >= end)
  for a, modeled in model.nodes {
    actual = done.nodes[a]
    expect actual.working == modeled.working and actual.published == modeled.published
    expect actual.pings_sent == modeled.pings_sent
      and actual.replies_counted == modeled.replies_counted
      and actual.replies_since_start == modeled.replies_since_start
      and actual.publications == modeled.publications
    for b in 0..a {
      expect done.delays().between(a, b) == model.half_trip(a, b, end).map(half => half * 2ms)
      expect done.have_met(a, b) == (model.contacts.has((a, b)) or model.contacts.has((b, a)))
    }
  }
}

test "a node pings as many others as its routes and the plan allow, and no node without a route" (
  links: Links,
  changes: List<Reroute>,
  duration: u8,
  neighbors: Four,
  seed: Int,
) {
  reroutes = changes.filter(change => change.a != change.b)
  given = scenario.parse(four_nodes(links, reroutes) + each("", "loss 100%"))
  end = Int(duration) + 1

  // Even the shortest run has four rounds, so every neighbor gets its turn.
  plan = Plan { ..usual, duration: end * 1ms, interval: 250us, neighbors: Int(neighbors) + 1, seed }
  done = run(given, plan)
  everyone: List<NodeId> = [0, 1, 2, 3]
  for a in everyone {
    routes = everyone.filter(
      b => is_linked(links, a, b)
        or reroutes.any(
          change => change.joins(a, b) and change.half_trip is not none and change.at < end
        )
    )
    pinged = everyone.filter(b => done.contacts.has((a, b)))
    expect pinged.all(b => routes.has(b))
    expect pinged.size == min(routes.size, plan.neighbors)
    expect done.nodes[a].pings_sent == if routes.is_empty() { 0 } else { end * 4 }
  }
}

// Lines that give no node a route before the end.
type Idle = cut | routed_at_end | lossy | doubled | restarted

test "with no routes, a run of any length ends at once, and still makes its changes" (
  nodes: Short,
  lines: List<Idle>,
  duration: Period,
  interval: Period,
) {
  dashes = table_text(Int(nodes) + 2, (_, _) => none)
  (end, gap) = each((duration, interval), (max_period, interval), (duration, 1us))
  changes = lines.map(line => match line {
    :cut => "route n0 n1 -\n"
    :routed_at_end => "at {end} route n0 n1 5\n"
    :lossy => "loss 100%\n"
    :doubled => "duplicate 50%\n"
    :restarted => "at {end / 2} restart n1\n"
  })

  done =
    run(scenario.parse(dashes + changes.join("")), Plan { ..usual, duration: end, interval: gap })
  expect done.sent() == 0 and done.changes_after_end == lines.count(line => line == :routed_at_end)
  expect done.network.loses_all(0, 1) == lines.has(:lossy)
}
