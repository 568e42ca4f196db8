// The rules that each node follows. A node knows nothing of the network or of the delay table: it's
// told the time, and is handed the messages that reach it.
import random
import ./space { Coordinate }
import ./spring { Estimate }

pub type NodeId = Size

// A node numbers its pings from 0, and never uses a number again, even after a restart. If it did,
// a reply that was still on its way could be taken for the answer to a new ping.
pub type PingId = Size

pub data Ping { from: NodeId, to: NodeId, id: PingId }

// `id` is that of the ping, and `estimate` is the replying node's.
pub data Reply { from: NodeId, to: NodeId, id: PingId, estimate: Estimate }

pub data Settings { timeout: Duration, threshold: Duration }

// The time is counted from the start of the run, as all times are.
data SentPing { to: NodeId, at: Duration }

pub type Node {
  pub readonly id: NodeId,
  pub readonly settings: Settings,
  pub readonly working: Estimate = Estimate {},
  pub readonly published: Coordinate = space.origin,
  pub readonly publications: Size = 0,
  pub readonly pings_sent: PingId = 0,
  pub readonly replies_counted: Size = 0,
  pub readonly replies_since_start: Size = 0,  // Those that were counted since the last restart.
  awaited: Map<PingId, SentPing> = Map(),
  oldest: PingId = 0,  // No earlier ping is awaited.
  rng: random.Rng,

  // Every ping that was sent, in order, and the ping that each counted reply answered.
  sent: ProofOnly<List<SentPing>> = proof_only([]),
  answered: ProofOnly<List<PingId>> = proof_only([]),
}
  claim @sent.size == @pings_sent and @answered.size == @replies_counted
  claim every id, ping in @awaited {
    id < @pings_sent and ping == @sent[id] and not @answered.has(id)
  }

  // Only a ping that was sent is answered, and none is answered twice.
  claim every id in @answered {
    id < @pings_sent and @answered.count(other => other == id) == 1
  }

  // No number is used again, and a ping that's been given up is never awaited again.
  claim every method {
    @pings_sent >= old @pings_sent
      and every id, _ in @awaited { (old @awaited).has(id) or id >= old @pings_sent }
  }

  // A node moves only when it counts a reply, or goes back to the start.
  claim every method {
    if @replies_counted == old @replies_counted {
      identical(@working, old @working) or is_fresh(self)
    }
  }

  // What's published changes only after the working value has moved past the threshold, and then
  // it becomes the working value.
  claim every method {
    identical(@published.position, old @published.position)
      or (identical(@published.position, @working.coordinate.position)
        and space.distance(@working.coordinate.position, old @published.position)
          > space.to_milliseconds(old @settings.threshold))
  }
  claim every method {
    identical(@published.height, old @published.height)
      or (identical(@published.height, @working.coordinate.height)
        and (@working.coordinate.height - old @published.height).abs()
          > space.to_milliseconds(old @settings.threshold))
  }

  // What's published is never left further behind than the threshold, and a nanosecond.
  claim identical(@published.position, @working.coordinate.position)
    or not (space.distance(@working.coordinate.position, @published.position)
      > most_lag(@settings.threshold))
  claim identical(@published.height, @working.coordinate.height)
    or not ((@working.coordinate.height - @published.height).abs() > most_lag(@settings.threshold))

  // No change to what's published goes uncounted.
  claim every method {
    (@publications == old @publications and identical(@published, old @published))
      or (@publications == old @publications + 1
        and (@replies_counted == old @replies_counted + 1 or is_fresh(self)))
  }

  claim every method { @id == old @id and @settings == old @settings }

spec fn most_lag(threshold: Duration) -> F64 { space.to_milliseconds(threshold) + 1e-6 }

// Whether a node knows nothing, and is waiting for nothing.
spec fn is_fresh(node: Node) -> Bool {
  identical(node.working.coordinate, space.origin)
    and node.working.confidence == 0.0
    and node.replies_since_start == 0
    and node.awaited.is_empty()
}

pub fn Node.new(id: NodeId, settings: Settings, rng: random.Rng) -> Node {
  claim result.id == id and result.settings == settings
  claim result.pings_sent == 0 and result.replies_counted == 0 and result.publications == 0
  claim is_fresh(result) and not result.working.is_searching()

  Node { id, settings, rng }
}

// Forgets all that the node has learned, and the pings that it's waiting for. Its counts for the
// whole run are kept. The move to the origin is published as any other is, by the threshold.
pub fn Node.restart(edit self) {
  claim is_fresh(self) and @working.is_searching() == (@pings_sent > 0)
  claim @sent == old @sent and @answered == old @answered

  // It's an update exactly if the node had published a position or height past the threshold.
  spec limit = most_lag((old @settings).threshold)
  claim (@publications > old @publications)
    == (space.distance(space.origin.position, old @published.position) > limit
      or (space.origin.height - old @published.height).abs() > limit)

  // Before its first ping, a node is just as it started, along with all the others.
  @working = if @pings_sent == 0 { Estimate {} } else { spring.searching }
  @replies_since_start = 0
  @awaited = Map()
  if republish(edit @published, @working.coordinate, @settings.threshold) { @publications += 1 }
}

fn is_overdue(ping: SentPing, now: Duration, timeout: Duration) -> Bool { now - ping.at > timeout }

// Starts a measurement, and gives up on the pings that have timed out.
pub fn Node.ping(edit self, to: NodeId, now: Duration) -> Ping {
  claim result == Ping { from: @id, to, id: old @pings_sent }
  claim @sent == old @sent + [SentPing { to, at: now }] and @answered == old @answered
  claim identical(@working, old @working) and @replies_since_start == old @replies_since_start
  claim identical(@published, old @published) and @publications == old @publications
  claim @awaited.has(result.id)
  claim every id, ping in old @awaited {
    if now - ping.at <= @settings.timeout { @awaited.has(id) }
  }

  // Pings time out in the order that they were sent, so there's no need to look at them all.
  while @oldest < @pings_sent {
    if @awaited.get(@oldest) is some(ping) and not is_overdue(ping, now, @settings.timeout) {
      break
    }

    _ = @awaited.swap_remove(@oldest)
    @oldest += 1
  }

  id = @pings_sent
  @awaited[id] = SentPing { to, at: now }
  @sent = proof_only(@sent + [SentPing { to, at: now }])
  @pings_sent += 1
  Ping { from: @id, to, id }
}

pub fn Node.answer(self, ping: Ping) -> Reply {
  claim result.from == @id and result.to == ping.from and result.id == ping.id
  claim identical(result.estimate, @working)

  Reply { from: @id, to: ping.from, id: ping.id, estimate: @working }
}

// Counts a reply, and returns the round trip that it measured. Returns none for a reply that's
// repeated, late, meant for another node, not from the node that was pinged, or to a ping from
// before a restart.
pub fn Node.receive(edit self, reply: Reply, now: Duration) -> Duration? {
  claim (result is not none)
    == (reply.to == @id
      and (old @awaited).get(reply.id) is some(ping)
      and ping.to == reply.from
      and now - ping.at <= @settings.timeout)
  claim if result is some(measured) {
    reply.from == @sent[reply.id].to
      and measured == now - @sent[reply.id].at
      and @answered == old @answered + [reply.id]
      and @replies_since_start == old @replies_since_start + 1
  }

  claim if result is none { identical(self, old self) }
  claim @sent == old @sent
  claim every other: PingId {
    other == reply.id or @awaited.get(other) == (old @awaited).get(other)
  }

  // The spring is given that round trip and that reply's estimate, once. It may pull the node, have
  // it jump, or leave it where it is.
  claim before spring.nudge(own, neighbor, round_trip, _) {
    identical(own, old @working)
      and identical(neighbor, reply.estimate)
      and round_trip == now - (old @sent)[reply.id].at
  }

  claim spring.nudge.calls.size <= 1
  claim if result is not none {
    last spring.nudge returned moved and identical(@working, moved)
  }

  // What has moved past the threshold is published.
  spec limit = most_lag((old @settings).threshold)
  claim if result is not none
      and space.distance(@working.coordinate.position, old @published.position) > limit {
    identical(@published.position, @working.coordinate.position)
  }

  claim if result is not none
      and (@working.coordinate.height - old @published.height).abs() > limit {
    identical(@published.height, @working.coordinate.height)
  }

  claim (@publications > old @publications)
    == (result is not none
      and (space.distance(@working.coordinate.position, old @published.position) > limit
        or (@working.coordinate.height - old @published.height).abs() > limit))

  ping = try @awaited.get(reply.id)
  if reply.to != @id or reply.from != ping.to { return none }
  if is_overdue(ping, now, @settings.timeout) { return none }

  measured = now - ping.at
  _ = @awaited.swap_remove(reply.id)
  @answered = proof_only(@answered + [reply.id])
  @replies_counted += 1
  @replies_since_start += 1

  @working = spring.nudge(@working, reply.estimate, measured, space.random_direction(edit @rng))
  if republish(edit @published, @working.coordinate, @settings.threshold) { @publications += 1 }
  measured
}

// A nanosecond, in milliseconds. A move of exactly the threshold can come out a little over it.
const rounding_margin = 1e-6

// Publishes the position, the height or both, if they have moved past the threshold since they were
// last published. Returns whether either had.
fn republish(edit published: Coordinate, working: Coordinate, threshold: Duration) -> Bool {
  limit = space.to_milliseconds(threshold) + rounding_margin
  position_moved = space.distance(working.position, published.position) > limit
  height_moved = (working.height - published.height).abs() > limit
  if position_moved { published.position = working.position }
  if height_moved { published.height = working.height }
  position_moved or height_moved
}
