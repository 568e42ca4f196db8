import vectors { vec3 }
import ./space { Sample, at }

fn node(id: NodeId, threshold: Duration = 0ms) -> Node {
  Node.new(id, Settings { timeout: 1s, threshold }, random.stream(1, id))
}

test "a reply measures the round trip, and moves the node" {
  var asker = node(0)
  reply = node(1).answer(asker.ping(1, 5s))
  expect asker.receive(reply, 5.032s) == 32ms
  expect asker.working.coordinate.height == 2.0
  expect asker.working.coordinate.position.length().is_near(2.0, 1e-9)
}

test "a repeated reply changes nothing" {
  var asker = node(0)
  reply = node(1).answer(asker.ping(1, 0ms))
  expect asker.receive(reply, 30ms) == 30ms
  before = asker.working

  _ = asker.ping(1, 40ms)  // The repeat mustn't be taken for this one's reply.
  expect asker.receive(reply, 50ms) is none
  expect asker.working == before and asker.replies_counted == 1
}

test "replies that overtake each other are timed against their own pings" {
  var asker = node(0)
  first = node(1).answer(asker.ping(1, 0ms))
  second = node(1).answer(asker.ping(1, 100ms))
  expect asker.receive(second, 120ms) == 20ms
  expect asker.receive(first, 300ms) == 300ms
}

test "a stray reply doesn't use up the ping" {
  var asker = node(0)
  reply = node(1).answer(asker.ping(1, 0ms))
  stray = each(Reply { ..reply, from: 2 }, Reply { ..reply, to: 2 }, Reply { ..reply, id: 1 })
  expect asker.receive(stray, 10ms) is none
  expect asker.receive(reply, 20ms) == 20ms
}

test "a reply counts up to the timeout, and no later" {
  var asker = node(0)
  reply = node(1).answer(asker.ping(1, 0s))
  _ = asker.ping(2, 1s)
  expect asker.receive(reply, 1s + 1us) is none
  expect asker.receive(reply, 1s) == 1s
}

test "a reply to a ping from before a restart doesn't count, even against a new ping" {
  var asker = node(0)
  stale = node(1).answer(asker.ping(1, 0ms))
  asker.restart()
  expect asker.receive(stale, 10ms) is none

  fresh = node(1).answer(asker.ping(1, 20ms))
  expect asker.receive(stale, 30ms) is none
  expect asker.receive(fresh, 60ms) == 40ms
}

test "lost pings don't pile up" {
  var asker = node(0)
  for second in 0..100 { _ = asker.ping(1, second * 1s) }
  expect asker.awaited.size == 2
}

type Few = u8 where it <= 3
type Step = ping(to: Few) | reply(from: Few, id: Few) | wait(quarters: Few) | restart
data ModelPing { to: Int, at: Duration, is_answered: Bool = false, is_forgotten: Bool = false }

test "a node agrees with a list of every ping that it sent" (steps: List<Step>) {
  var asker = node(9), model = List<ModelPing>(), now = 0s
  for step in steps {
    match step {
      :wait(quarters) => now += Int(quarters) * 250ms
      :restart => {
        asker.restart()
        for edit ping in model { ping.is_forgotten = true }
      }
      :ping(to) => {
        expect asker.ping(to, now).id == model.size
        model.push(ModelPing { to, at: now })
      }
      :reply(from, id) => {
        measured = asker.receive(Reply { from, to: 9, id, estimate: Estimate {} }, now)
        if model.get(id) is some(ping)
            and ping.to == from
            and not ping.is_answered
            and not ping.is_forgotten
            and now <= ping.at + 1s {
          expect measured == now - ping.at
          model[id].is_answered = true
        } else {
          expect measured is none
        }
      }
    }
  }

  expect asker.replies_counted == model.count(ping => ping.is_answered)
  expect asker.replies_since_start
    == model.count(ping => ping.is_answered and not ping.is_forgotten)
}

test "each part is published once it's past the threshold, and not when it's exactly there" {
  (working, expected) = each(
    (at(3.0, 4.0, 15.0), at(0.0, 0.0, 10.0)),
    (at(3.0, 4.1, 15.0), at(3.0, 4.1, 10.0)),
    (at(3.0, 4.0, 15.1), at(0.0, 0.0, 15.1)),
    (at(-6.0, 0.0, 4.9), at(-6.0, 0.0, 4.9)),
  )
  var published = at(0.0, 0.0, 10.0)
  expect republish(edit published, working, 5ms) == (expected != at(0.0, 0.0, 10.0))
  expect published == expected
}

fn Node.measure(edit self, round_trip: Duration) {
  reply = node(1).answer(@ping(1, 0s))
  expect @receive(reply, round_trip) == round_trip
}

test "small moves add up until they pass the threshold" {
  var asker = node(0, threshold: 3ms)
  asker.measure(32ms)  // This moves it by 2ms, and the next by 1.65ms.
  expect asker.published == space.origin and asker.publications == 0

  asker.measure(32ms)
  expect asker.published == asker.working.coordinate and asker.publications == 1
}

test "a restart is published at once, and keeps the counts" {
  var asker = node(0, threshold: 2ms)
  for _ in 0..2 { asker.measure(100ms) }
  expect asker.publications == 2 and asker.working.confidence > 0.0

  // The second changes nothing that's published, so it isn't an update.
  for _ in 0..2 {
    asker.restart()
    expect asker.working.coordinate == at(0.0, 0.0, 0.0) and asker.working.confidence == 0.0
    expect asker.published == space.origin and asker.publications == 3
    expect asker.pings_sent == 2 and asker.replies_counted == 2
  }
}

test "a restart publishes only the parts that it moves past the threshold" {
  (before, after, updates) = each(
    (at(3.0, 4.0, 5.0), at(3.0, 4.0, 5.0), 0),
    (at(3.0, 4.1, 5.0), at(0.0, 0.0, 5.0), 1),
    (at(3.0, 4.0, 5.1), at(3.0, 4.0, 0.0), 1),
    (at(3.0, 4.1, 5.1), at(0.0, 0.0, 0.0), 1),
  )
  var member = Node {
    ..node(0, threshold: 5ms),
    working: Estimate { coordinate: before },
    published: before,
  }

  member.restart()
  expect member.published == after and member.publications == updates
}

// A first reply raises a node by a sixteenth of its error. If the neighbor is at the origin too,
// the node moves by as much. `lift` is the neighbor's height.
test "a move is published if it's a microsecond past the threshold, and not if it's exactly there" (
  micros: u32,
  lift: u32,
  seed: Int,
) {
  move = (Int(micros) + 1) * 1us
  (threshold, updates) = each((move, 0), (move - 1us, 1))
  var asker = Node.new(0, Settings { timeout: 24h, threshold }, random.new(seed))
  height = Int(lift) * 1us
  estimate = Estimate { coordinate: at(0.0, 0.0, space.to_milliseconds(height)) }
  id = asker.ping(1, 0s).id
  expect asker.receive(Reply { from: 1, to: 0, id, estimate }, height + move * 16) is not none

  expect asker.publications == updates
  expect asker.published == if updates == 0 { space.origin } else { asker.working.coordinate }
}

test "a reply carries the working coordinate" {
  var asker = node(0, threshold: 1h)
  asker.measure(32ms)
  expect asker.answer(Ping { from: 1, to: 0, id: 0 }).estimate == asker.working
}

test "what's published is never further behind than the threshold, and a nanosecond" (
  delays: List<u8?>,  // A node restarts at each none.
  threshold: u8,
) {
  var asker = node(0, threshold: Int(threshold) * 100us)
  for delay in delays {
    if delay is some(time) { asker.measure(Int(time) * 1ms) } else { asker.restart() }
    working = asker.working.coordinate
    gap = working.position - asker.published.position
    limit = F64(threshold) / 10.0 + 1e-6
    expect gap.x.hypot(gap.y).hypot(gap.z) <= limit + 1e-9
    expect (working.height - asker.published.height).abs() <= limit
  }
}

// The neighbor may stand exactly where the node does, which generated positions seldom would.
type Place = same_position | elsewhere(Sample)
type Percent = u8 where it <= 99

data Measurement {
  place: Place,
  confidence: Percent,
  micros: u16,
  scale: Few,
  follows_restart: Bool,
  is_neighbor_searching: Bool,
}

test "no reply makes a node's working prediction for that neighbor worse" (
  measurements: List<Measurement>,
  seed: Int,
) {
  var asker = Node.new(0, Settings { timeout: 24h, threshold: 2ms }, random.new(seed))
  has_restarts = each(false, true)
  for each_one in measurements {
    if has_restarts and each_one.follows_restart { asker.restart() }
    neighbor = match each_one.place {
      :same_position => asker.working.coordinate
      :elsewhere(sample) => sample.coordinate()
    }

    estimate = Estimate {
      coordinate: neighbor,
      confidence: F64(each_one.confidence) / 100.0,
      patience_left: if has_restarts and each_one.is_neighbor_searching { 1 } else { 0 },
    }

    measured = Int(each_one.micros) * 100.pow(each_one.scale) * 1us  // Up to 18 hours.
    before = space.predicted_delay(asker.working.coordinate, neighbor)
    id = asker.ping(1, 0s).id
    expect asker.receive(Reply { from: 1, to: 0, id, estimate }, measured) == measured

    after = space.predicted_delay(asker.working.coordinate, neighbor)
    expect min(before, measured) <= after <= max(before, measured)
    expect asker.working.coordinate.height >= 0.0
  }
}

// Eight nodes that have learned their places exactly, at the corners of a 100ms cube that has
// drifted by `drift`. The bits of a node's number are its x, y and z.
fn cube(drift: space.Position, seed: Int) -> List<Node> {
  List.filled_by(8, id => {
    corner = vec3(F64(id % 2), F64(id / 2 % 2), F64(id / 4)).scale(100.0)
    coordinate = Coordinate { position: drift + corner, height: 5.0 }
    Node {
      ..Node.new(id, Settings { timeout: 1s, threshold: 0s }, random.stream(seed, id)),
      working: Estimate { coordinate, confidence: 0.9 },
      published: coordinate,
    }
  })
}

fn predicted(nodes: [Node], a: NodeId, b: NodeId) -> Duration {
  space.predicted_delay(nodes[a].published, nodes[b].published)
}

// Each node pings one other, and takes them in turn from round to round.
fn play_round(edit nodes: List<Node>, round: Int, truth: [Node]) {
  for from in 0..8 {
    to = (from + 1 + round % 7) % 8
    ping = nodes[from].ping(to, round * 1s)
    reply = nodes[to].answer(ping)
    delay = predicted(truth, from, to)
    expect nodes[from].receive(reply, round * 1s + delay) == delay
  }
}

fn worst_error(nodes: [Node], among: [NodeId], truth: [Node]) -> Duration {
  among
      .flat_map(a => among.map(b => if a == b {
        0s
      } else {
        (predicted(nodes, a, b) - predicted(truth, a, b)).abs()
      }))
      .max()
    else 0s
}

type Corner = u8 where it <= 7
type Round = u8 where 1 <= it <= 30

// The cube's delays are 110ms to 183ms. With no drift, the two errors reach about 60ms and 115ms.
test "however far the map has drifted, restarts leave the others' predictions near the truth" (
  direction: Sample,
  restarts: List<(Round, Corner)>,
  seed: Int,
) {
  truth = cube(direction.coordinate().position.scale(each(0.0, 0.1, 1.0, 1000.0)), seed)
  everyone: List<NodeId> = List.filled_by(8, id => id)
  var nodes = copy truth, others = copy everyone
  for round in 0..60 {
    for (when, id) in restarts {
      if when == round {
        nodes[id].restart()
        others.retain(other => other != id)
      }
    }

    play_round(edit nodes, round, truth)
    expect worst_error(nodes, others, truth) < 110ms
  }

  // Those that restarted are on one map with the rest, though they may still be settling into it.
  expect worst_error(nodes, everyone, truth) < 183ms
}
