import ./delays { table_of }
import ./spring { Estimate }

fn three_nodes(changes: [ScheduledChange]) -> Network {
  Network.new(table_of([[], [10], [40, 20]]), changes, random.new(1))
}

fn at(time: Duration, change: Change) -> ScheduledChange { ScheduledChange { at: time, change } }
fn ping(from: NodeId, to: NodeId, id: Size = 0) -> Message { :ping(Ping { from, to, id }) }

fn reply(from: NodeId, to: NodeId) -> Message {
  :reply(Reply { from, to, id: 0, estimate: Estimate {} })
}

fn Network.arrivals(edit self) -> List<Duration> {
  var times = List<Duration>()
  while @deliver(none) is some(delivery) { times.push(delivery.at) }
  times
}

// Sends 1,000 pings, and returns how many arrive.
fn Network.flood(edit self, from: NodeId, to: NodeId, now: Duration) -> Int {
  for _ in 0..1000 { @send(ping(from, to), now) }
  @arrivals().size
}

test "messages arrive in order of time, and then of sending" {
  var network = three_nodes([])
  for message in [ping(0, 2), ping(0, 1, 1), ping(1, 0, 2)] { network.send(message, 0s) }
  expect network.deliver(4ms) is none
  expect network.deliver(5ms)?.message == ping(0, 1, 1)
  expect network.deliver(5ms)?.message == ping(1, 0, 2)
  expect network.arrivals() == [20ms]
}

test "the two legs add up to an odd round trip" {
  var network = three_nodes([at(0s, :route(0, 1, 7us))])
  network.send(ping(0, 1), 0s)
  network.send(:reply(Reply { from: 1, to: 0, id: 0, estimate: Estimate {} }), 3us)
  expect network.arrivals() == [3us, 7us]
}

test "a route change affects the messages that are sent from then on" {
  var network = three_nodes([
    at(2s, :route(0, 1, none)),
    at(1s, :route(0, 1, 999ms)),
    at(1s, :route(1, 0, 100ms)),
  ])
  for time in [999ms, 1s, 2s] { network.send(ping(0, 1), time) }
  expect network.arrivals() == [1004ms, 1050ms]
}

test "a loss applies to its own routes, until a later one replaces it" {
  var network = three_nodes([
    at(0s, :loss(:between(1, 0), 100.0)),
    at(1s, :loss(:all, 25.0)),
    at(2s, :loss(:between(0, 1), 0.0)),
  ])
  expect network.flood(0, 1, 0s) == 0 and network.flood(1, 0, 0s) == 0
  expect network.flood(0, 2, 0s) == 1000
  expect 700 <= network.flood(0, 1, 1s) <= 800
  expect network.flood(1, 0, 2s) == 1000
  expect 700 <= network.flood(0, 2, 2s) <= 800
}

test "a copy trails its original by up to a round trip" {
  var network = three_nodes([at(0s, :duplication(:all, 100.0))])
  network.send(ping(0, 1), 0s)
  times = network.arrivals()
  expect times.size == 2 and times[0] == 5ms and times[1] <= 15ms
}

test "copies are spread over the whole round trip" {
  var network = three_nodes([at(0s, :route(0, 1, 10us)), at(0s, :duplication(:all, 100.0))])
  var lags = Set<Duration>()
  for _ in 0..500 {
    network.send(ping(0, 1), 0s)
    [original, repeat] = network.arrivals() else panic("every message is doubled")
    _ = lags.add(repeat - original)
  }

  expect lags == Set.of(List.filled_by(11, micros => micros * 1us))
}

test "pings and replies are lost and doubled at the rates given, in both directions" {
  message = each(ping(0, 1), ping(1, 0), reply(0, 1), reply(1, 0))
  (change, low, high) = each(
    (Change.loss(:all, 2.0), 9750, 9850),
    (:loss(:between(0, 1), 100.0), 0, 0),
    (:duplication(:all, 1.0), 10_065, 10_135),
    (:duplication(:between(1, 0), 30.0), 12_850, 13_150),
    (:duplication(:between(1, 2), 100.0), 10_000, 10_000),
  )
  var network = three_nodes([at(0s, change)])
  for _ in 0..10_000 { network.send(message, 0s) }
  expect low <= network.arrivals().size <= high
}

test "a duplicate for every route replaces the earlier ones, and leaves the losses alone" {
  var network = three_nodes([
    at(0s, :duplication(:between(0, 1), 100.0)),
    at(0s, :loss(:between(0, 2), 100.0)),
    at(1s, :duplication(:all, 0.0)),
  ])
  expect network.flood(0, 1, 0s) == 2000
  expect network.flood(0, 1, 1s) == 1000 and network.flood(0, 2, 1s) == 0
}

// There are so few times and routes that lines often share them.
type Three = u8 where it <= 2
type WholePercent = u8 where it <= 100
type Kind = loss | duplication

// `route` names a node, and the route is the one to the next node. It's none for every route.
data RateLine { second: Three, kind: Kind, route: Three?, is_backward: Bool, percent: WholePercent }

fn RateLine.scheduled(self) -> ScheduledChange {
  scope: RateScope = match @route {
    none => :all
    some(a) if @is_backward => :between((a + 1) % 3, a)
    some(a) => :between(a, (a + 1) % 3)
  }

  at(Int(@second) * 1s, match @kind {
    :loss => :loss(scope, F64(@percent))
    :duplication => :duplication(scope, F64(@percent))
  })
}

// The rule in README.md: the latest time wins, then a route's own rate, and then the last line.
fn rate_in_force(lines: [RateLine], kind: Kind, route: Int, second: Int) -> F64 {
  covering = lines.filter(
    line => line.kind == kind
      and line.second <= second
      and (line.route is none or line.route == route)
  )
  latest = covering.filter(line => covering.all(other => other.second <= line.second))
  winner = latest.last_where(line => line.route is not none) else latest.last() else return 0.0
  F64(winner.percent) / 100.0
}

test "at each time, every route has the rates that its lines give it" (lines: List<RateLine>) {
  var network = three_nodes(lines.map(line => line.scheduled()))
  for second in 0..3 {
    network.advance(second * 1s)
    for a in 0..3 {
      b = (a + 1) % 3
      expect network.loss.probability(a, b) == rate_in_force(lines, :loss, a, second)
      expect network.duplication.probability(b, a) == rate_in_force(lines, :duplication, a, second)
    }
  }
}
