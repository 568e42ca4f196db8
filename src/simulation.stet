// Runs the nodes on the simulated network.
import random
import ./delays { DelayTable }
import ./network { Network }
import ./node { Node, NodeId }
import ./scenario { Scenario }

// The limit leaves the clock room for the messages that arrive after the end.
const max_period = 1000 * 365 * 24h

pub type Period = Duration where 0s < it <= max_period, "has to be over 0s, and at most 1000y"
pub type PositiveCount = Int where 1 <= it <= 1 << 56  // A Size, but not 0.

pub data Plan {
  duration: Period,
  interval: Period,
  neighbors: PositiveCount,
  seed: Int,
  settings: node.Settings,
}

pub type Simulation {
  pub readonly nodes: List<Node>,
  pub readonly replies_ignored: Size = 0,
  pub readonly changes_after_end: Size,
  contacts: Set<(NodeId, NodeId)> = Set(),  // Each is a node and one that it has pinged.
  network: Network,
}

// The true delays, with the route changes that have been made.
pub fn Simulation.delays(self) -> read DelayTable { @network.delays }

pub fn Simulation.have_met(self, a: NodeId, b: NodeId) -> Bool {
  @contacts.has((a, b)) or @contacts.has((b, a))
}

// Each node pings one neighbor in every interval, taking them in turn. When the time is up, the
// messages that are on their way still arrive.
pub fn run(scenario: Scenario, plan: Plan) -> Simulation {
  count = scenario.delays.nodes()

  // The neighbors, the network and each node have their own stream of random numbers, so that
  // adding a loss doesn't change who the neighbors are.
  neighbors = choose_neighbors(count, plan)
  changes = scenario.changes.filter(change => change.at < plan.duration)
  var simulation = Simulation {
    nodes: List.filled_by(
      count,
      id => Node.new(id, plan.settings, random.stream(plan.seed, 2 + id)),
    ),
    network: Network.new(scenario.delays, changes, random.stream(plan.seed, 1)),
    changes_after_end: scenario.changes.size - changes.size,
  }

  turns = List.filled_by(count, id => turn_within(plan.interval, id, count))
  for round in 0..plan.duration.micros().ceil_div(plan.interval.micros()) {
    for id, choices in neighbors {
      now = plan.interval * round + turns[id]
      if now < plan.duration and not choices.is_empty() {
        simulation.deliver(now)
        simulation.ping(id, choices[round % choices.size], now)
      }
    }
  }

  simulation.deliver(none)
  simulation.network.advance(plan.duration)
  simulation
}

// How far into each interval a node pings. Dividing first would bunch the turns at the start.
fn turn_within(interval: Period, id: NodeId, count: Size) -> Duration {
  require id < count

  (interval.micros().mul_div(id, count, :floor) else never) * 1us
}

fn choose_neighbors(count: Size, plan: Plan) -> List<List<NodeId>> {
  var rng = random.stream(plan.seed, 0)
  everyone: List<NodeId> = List.filled_by(count, id => id)
  everyone.map(id => rng.sample(everyone.filter(other => other != id), plan.neighbors))
}

fn Simulation.ping(edit self, from: NodeId, to: NodeId, now: Duration) {
  _ = @contacts.add((from, to))
  @network.send(:ping(@nodes[from].ping(to, now)), now)
}

// Hands over each message that arrives by `limit`, or all of them if that's none.
fn Simulation.deliver(edit self, limit: Duration?) {
  while @network.deliver(limit) is some(delivery) {
    match delivery.message {
      :ping(ping) => @network.send(:reply(@nodes[ping.to].answer(ping)), delivery.at)
      :reply(reply) => if @nodes[reply.to].receive(reply, delivery.at) is none {
        @replies_ignored += 1
      }
    }
  }
}
