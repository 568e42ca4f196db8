// Runs the nodes on the simulated network.
import random
import ./delays { DelayTable }
import ./network { Network, ScheduledChange }
import ./node { Node, NodeId }
import ./scenario { Scenario }
import ./schedule { Restart }

// The limit leaves the clock room for the messages that arrive after the end.
const max_period = 1000 * 365 * 24h

pub type Period = Duration where 0s < it <= max_period, "has to be over 0s, and at most 1000y"
pub type PositiveCount = Int where 1 <= it <= 1 << 56  // A Size, but not 0.

pub data Plan {
  duration: Period,
  interval: Period,
  neighbors: PositiveCount,
  seed: Int,
  settings: node.Settings,
}

pub type Simulation {
  pub readonly nodes: List<Node>,
  pub readonly replies_ignored: Size = 0,
  pub readonly changes_after_end: Size,
  contacts: Set<(NodeId, NodeId)> = Set(),  // Each is a node and one that it has pinged.
  upcoming_restarts: List<Restart>,         // The next one is last.
  pub readonly network: Network,
}

// The true delays, with the route changes that have been made.
pub fn Simulation.delays(self) -> read DelayTable { @network.delays }

pub fn Simulation.have_met(self, a: NodeId, b: NodeId) -> Bool {
  @contacts.has((a, b)) or @contacts.has((b, a))
}

// Has the nodes ping their neighbors until the time is up.
pub fn run(scenario: Scenario, plan: Plan) -> Simulation {
  claim before Node.ping(from, to, _) { has_route(scenario, plan.duration, from.id, to) }

  // A node restarts only if the scenario says so, for a time before the end.
  claim before Node.restart(member) { has_restart(scenario, plan.duration, member.id) }

  var simulation = Simulation.new(scenario, plan)
  simulation.play_rounds(choose_neighbors(scenario, plan), plan)
  simulation.finish(plan.duration)
  simulation
}

// The neighbors, the network and each node have their own stream of random numbers, so that adding
// a loss doesn't change who the neighbors are.
const neighbors_stream = 0
const network_stream = 1
const first_node_stream = 2

fn Simulation.new(scenario: Scenario, plan: Plan) -> Simulation {
  due = scenario.schedule.before(plan.duration)
  Simulation {
    nodes: List.filled_by(
      scenario.delays.nodes(),
      id => Node.new(id, plan.settings, random.stream(plan.seed, first_node_stream + id)),
    ),
    network: Network.new(scenario.delays, due.changes, random.stream(plan.seed, network_stream)),
    upcoming_restarts: due.restarts.sorted_by(restart => -restart.at),
    changes_after_end: scenario.schedule.size() - due.size(),
  }
}

// A round lasts one interval. In each, every node pings one neighbor, taking them in turn.
fn Simulation.play_rounds(edit self, neighbors: [List<NodeId>], plan: Plan) {
  turns = List.filled_by(neighbors.size, id => turn_within(plan.interval, id, neighbors.size))
  for round in 0..count_rounds(neighbors, plan) {
    for id, choices in neighbors {
      invariant every restart in @upcoming_restarts { (old @upcoming_restarts).has(restart) }

      now = plan.interval * round + turns[id]
      if now < plan.duration and not choices.is_empty() {
        @deliver(now)
        @ping(id, choices[round % choices.size], now)
      }
    }
  }
}

// If any node has a neighbor, every whole round has a ping. If none has, they'd all be empty, and
// there may be too many to step through.
fn count_rounds(neighbors: [List<NodeId>], plan: Plan) -> Int {
  if neighbors.all(choices => choices.is_empty()) { return 0 }
  plan.duration.micros().ceil_div(plan.interval.micros())
}

// How far into each interval a node pings. Dividing first would bunch the turns at the start.
fn turn_within(interval: Period, id: NodeId, count: Size) -> Duration {
  require id < count

  (interval.micros().mul_div(id, count, :floor) else never) * 1us
}

// Lets the messages that are on their way arrive, and makes the changes and restarts that are left.
fn Simulation.finish(edit self, end: Duration) {
  @deliver(none)
  @network.advance(end)
  @make_restarts(end)
}

spec fn has_restart(scenario: Scenario, end: Duration, id: Int) -> Bool {
  any restart in scenario.schedule.restarts { restart.at < end and restart.id == id }
}

spec fn adds_route(changes: [ScheduledChange], end: Duration, a: Int, b: Int) -> Bool {
  any scheduled in changes {
    scheduled.at < end
      and scheduled.change is :route(x, y, some(_))
      and ((x == a and y == b) or (x == b and y == a))
  }
}

// Whether the table gives two nodes a delay, or a change does before the end of the run.
pub spec fn has_route(scenario: Scenario, end: Duration, a: Int, b: Int) -> Bool {
  rows = scenario.delays.rows
  0 <= a < rows.size
    and 0 <= b < rows.size
    and a != b
    and (rows[a][b] is not none or adds_route(scenario.schedule.changes, end, a, b))
}

spec fn count_routes(scenario: Scenario, end: Duration, id: Int) -> Int {
  range_list(0, scenario.delays.nodes()).count(other => has_route(scenario, end, id, other))
}

fn choose_neighbors(scenario: Scenario, plan: Plan) -> List<List<NodeId>> {
  claim result.size == scenario.delays.nodes()
  claim every id, chosen in result {
    every other in chosen { has_route(scenario, plan.duration, id, other) }
  }

  // A node has as many different neighbors as its routes and the plan allow.
  claim every chosen in result {
    every j in 0..chosen.size {
      every i in 0..j { chosen[i] != chosen[j] }
    }
  }

  claim every id, chosen in result {
    chosen.size == min(plan.neighbors, count_routes(scenario, plan.duration, id))
  }

  routes = all_routes(scenario, plan.duration)
  var rng = random.stream(plan.seed, neighbors_stream)
  everyone: List<NodeId> = List.filled_by(routes.nodes(), id => id)
  everyone.map(id => {
    reachable = everyone.filter(other => other != id and routes.between(id, other) is not none)
    prove identical(everyone, range_list(0, everyone.size))
    prove reachable.size == count_routes(scenario, plan.duration, id)
    rng.sample(reachable, plan.neighbors)
  })
}

// Returns the table with the routes that are added before the end, and without any being cut.
pub fn all_routes(scenario: Scenario, end: Duration) -> DelayTable {
  claim result.nodes() == scenario.delays.nodes()
  claim every a in 0..result.nodes() {
    every b in 0..result.nodes() {
      a == b or (result.rows[a][b] is not none) == has_route(scenario, end, a, b)
    }
  }

  var routes = scenario.delays
  for at, scheduled in scenario.schedule.changes {
    invariant every a in 0..routes.nodes() {
      every b in 0..routes.nodes() {
        (routes.rows[a][b] is not none)
          == (scenario.delays.rows[a][b] is not none
            or adds_route(scenario.schedule.changes[..at], end, a, b))
      }
    }

    if scheduled.at < end and scheduled.change is :route(a, b, some(delay)) {
      routes.set(a, b, delay)
    }
  }

  routes
}

// Makes the restarts that are due by `now`. It has to come before anything that a node does then.
fn Simulation.make_restarts(edit self, now: Duration) {
  while @upcoming_restarts.last() is some(next) and next.at <= now {
    invariant every restart in @upcoming_restarts { (old @upcoming_restarts).has(restart) }

    @nodes[next.id].restart()
    _ = @upcoming_restarts.pop()
  }
}

fn Simulation.ping(edit self, from: NodeId, to: NodeId, now: Duration) {
  @make_restarts(now)
  _ = @contacts.add((from, to))
  @network.send(:ping(@nodes[from].ping(to, now)), now)
}

// Hands over each message that arrives by `limit`, or all of them if that's none.
fn Simulation.deliver(edit self, limit: Duration?) {
  while @network.deliver(limit) is some(delivery) {
    invariant every restart in @upcoming_restarts { (old @upcoming_restarts).has(restart) }

    @make_restarts(delivery.at)
    match delivery.message {
      :ping(ping) => @network.send(:reply(@nodes[ping.to].answer(ping)), delivery.at)
      :reply(reply) => if @nodes[reply.to].receive(reply, delivery.at) is none {
        @replies_ignored += 1
      }
    }
  }
}
