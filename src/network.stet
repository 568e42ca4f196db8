// The simulated network, which delays, loses and repeats messages.
import random
import ./delays { Delay, DelayTable }
import ./node { NodeId, Ping, Reply }

pub type Message = ping(Ping) | reply(Reply)

pub type Percent = F64 where 0.0 <= it <= 100.0

// The routes that a rate of loss or of duplicates is for.
pub type RateScope = all | between(NodeId, NodeId)

pub type Change =
  | route(NodeId, NodeId, Delay?)
  | loss(RateScope, Percent)
  | duplication(RateScope, Percent)

pub data ScheduledChange { at: Duration, change: Change }

// `sequence` keeps the messages that arrive together in the order that they were sent.
pub data Delivery { at: Duration, sequence: Size, message: Message }

fn is_earlier(a: Delivery, b: Delivery) -> Bool { (a.at, a.sequence) < (b.at, b.sequence) }

// How often something happens to a message, in either direction of a route.
type Rates { usual: Percent = 0.0, by_route: Map<(NodeId, NodeId), Percent> = Map() }

fn Rates.set(edit self, scope: RateScope, percent: Percent) {
  match scope {
    :all => self = Rates { usual: percent }
    :between(a, b) => @by_route[(min(a, b), max(a, b))] = percent
  }
}

fn Rates.probability(self, a: NodeId, b: NodeId) -> F64 {
  (@by_route.get((min(a, b), max(a, b))) else @usual) / 100.0
}

pub type Network {
  pub readonly delays: DelayTable,
  loss: Rates = Rates {},
  duplication: Rates = Rates {},
  upcoming: List<ScheduledChange>,  // The next one is last.
  in_flight: Heap<Delivery> = Heap(),
  next_sequence: Size = 0,
  rng: random.Rng,
}
  claim is_heap(@in_flight.items(), is_earlier)

fn is_single_rate(change: Change) -> Bool {
  change is :loss(:between(_, _), _) | :duplication(:between(_, _), _)
}

// Changes may be in any order. Those at the same time are made in the order given, except that the
// rates for single routes come last, so that a rate for every route doesn't replace them.
pub fn Network.new(
  take delays: DelayTable,
  changes: [ScheduledChange],
  rng: random.Rng,
) -> Network {
  in_order = changes.sorted_by(scheduled => (scheduled.at, is_single_rate(scheduled.change)))
  Network { delays, upcoming: in_order.reversed(), rng }
}

// Makes the changes that are due by `now`. They don't affect the messages that are on their way.
pub fn Network.advance(edit self, now: Duration) {
  while @upcoming.last() is some(next) and next.at <= now {
    match next.change {
      :route(a, b, delay) => @delays.set(a, b, delay)
      :loss(scope, percent) => @loss.set(scope, percent)
      :duplication(scope, percent) => @duplication.set(scope, percent)
    }

    _ = @upcoming.pop()
  }
}

pub fn Network.loses_all(self, a: NodeId, b: NodeId) -> Bool { @loss.probability(a, b) == 1.0 }

// Returns the round trip between two nodes, if a ping could be answered within the timeout.
pub fn Network.reach(self, a: NodeId, b: NodeId, timeout: Duration) -> Delay? {
  delay = try @delays.between(a, b)
  if delay <= timeout and not @loses_all(a, b) { delay } else { none }
}

pub fn Network.send(edit self, message: Message, now: Duration) {
  // It adds at most two copies of the message, unaltered, and neither arrives before it's sent.
  claim old @in_flight.size <= @in_flight.size <= old @in_flight.size + 2
  claim every delivery in @in_flight.items() {
    (identical(delivery.message, message) and delivery.at >= now)
      or any earlier in (old @in_flight).items() { identical(earlier, delivery) }
  }

  // No other message is dropped or copied.
  claim every other: Delivery {
    if not identical(other.message, message) {
      @in_flight.items().count_of(other) == (old @in_flight).items().count_of(other)
    }
  }

  @advance(now)
  (from, to) = match message {
    :ping(ping) => (ping.from, ping.to)
    :reply(reply) => (reply.from, reply.to)
  }

  round_trip = @delays.between(from, to) else return
  if @rng.chance(@loss.probability(from, to)) { return }

  // The reply takes the odd microsecond, so that the two legs add up to the round trip.
  travel = if message is :ping(_) { round_trip / 2 } else { round_trip - round_trip / 2 }
  @enqueue(message, now + travel)

  if @rng.chance(@duplication.probability(from, to)) {
    lag = @rng.between(0, round_trip.micros()) * 1us
    @enqueue(message, now + travel + lag)
  }
}

fn Network.enqueue(edit self, message: Message, at: Duration) {
  @in_flight.push(Delivery { at, sequence: @next_sequence, message }, is_earlier)
  @next_sequence += 1
}

// Removes and returns the next message to arrive, unless that's after `limit`.
pub fn Network.deliver(edit self, limit: Duration?) -> Delivery? {
  claim if result is some(delivery) {
    is_permutation(@in_flight.items() + [delivery], (old @in_flight).items())
      and (every other in (old @in_flight).items() { delivery.at <= other.at })
      and if limit is some(time) { delivery.at <= time }
  }

  claim if result is none {
    identical(self, old self)
      and every waiting in @in_flight.items() { limit is some(time) and waiting.at > time }
  }

  next = try @in_flight.peek()
  if limit is some(time) and next.at > time { return none }
  @in_flight.pop(is_earlier)
}
