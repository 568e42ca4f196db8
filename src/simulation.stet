// Runs the nodes on the simulated network.
import random
import ./delays { DelayTable }
import ./history { RouteHistory, adds_route }
import ./network { Network }
import ./node { Node, NodeId }
import ./scenario { Scenario }
import ./schedule { Restart }

// The limit leaves the clock room for the messages that arrive after the end.
const max_period = 1000 * 365 * 24h

pub type Period = Duration where 0s < it <= max_period, "has to be over 0s, and at most 1000y"
pub type PositiveCount = Int where 1 <= it <= 1 << 56  // A Size, but not 0.

pub data Plan {
  duration: Period,
  interval: Period,
  neighbors: PositiveCount,
  seed: Int,
  settings: node.Settings,
}

pub type Simulation {
  pub readonly nodes: List<Node>,
  pub readonly replies_ignored: Size = 0,
  pub readonly changes_after_end: Size,
  contacts: Set<(NodeId, NodeId)> = Set(),  // Each is a node and one that it has pinged.
  upcoming_restarts: List<Restart>,         // The next one is last.
  pub readonly network: Network,
  pub readonly history: RouteHistory,  // It covers the whole run, from the start.
}

// The true delays, with the route changes that have been made.
pub fn Simulation.delays(self) -> read DelayTable { @network.delays }

pub fn Simulation.have_met(self, a: NodeId, b: NodeId) -> Bool {
  @contacts.has((a, b)) or @contacts.has((b, a))
}

// Has the nodes ping their neighbors until the time is up.
pub fn run(scenario: Scenario, plan: Plan) -> Simulation {
  claim before Node.ping(from, to, _) { has_route(scenario, plan.duration, from.id, to) }

  // A node restarts only if the scenario says so, for a time before the end.
  claim before Node.restart(member) { has_restart(scenario, plan.duration, member.id) }

  // The neighbors are chosen from the scenario's routes, and whoever uses the result gets those
  // too.
  claim before choose_neighbors(used, same_plan) {
    is_history_of(used, scenario, plan.duration) and same_plan == plan
  }

  claim is_history_of(result.history, scenario, plan.duration)

  var simulation = Simulation.new(scenario, plan)
  simulation.play_rounds(choose_neighbors(simulation.history, plan), plan)
  simulation.finish(plan.duration)
  simulation
}

// The neighbors, the network and each node have their own stream of random numbers, so that adding
// a loss doesn't change who the neighbors are.
const neighbors_stream = 0
const network_stream = 1
const first_node_stream = 2

fn Simulation.new(scenario: Scenario, plan: Plan) -> Simulation {
  due = scenario.schedule.before(plan.duration)
  Simulation {
    nodes: List.filled_by(
      scenario.delays.nodes(),
      id => Node.new(id, plan.settings, random.stream(plan.seed, first_node_stream + id)),
    ),
    network: Network.new(scenario.delays, due.changes, random.stream(plan.seed, network_stream)),
    history: RouteHistory.new(scenario.delays, due.changes),
    upcoming_restarts: due.restarts.sorted_by(restart => -restart.at),
    changes_after_end: scenario.schedule.size() - due.size(),
  }
}

// A round lasts one interval. In each, every node pings one neighbor, taking them in turn.
fn Simulation.play_rounds(edit self, neighbors: [List<NodeId>], plan: Plan) {
  turns = List.filled_by(neighbors.size, id => turn_within(plan.interval, id, neighbors.size))
  for round in 0..count_rounds(neighbors, plan) {
    for id, choices in neighbors {
      invariant every restart in @upcoming_restarts { (old @upcoming_restarts).has(restart) }

      now = plan.interval * round + turns[id]
      if now < plan.duration and not choices.is_empty() {
        @deliver(now)
        @ping(id, choices[round % choices.size], now)
      }
    }
  }
}

// If any node has a neighbor, every whole round has a ping. If none has, they'd all be empty, and
// there may be too many to step through.
fn count_rounds(neighbors: [List<NodeId>], plan: Plan) -> Int {
  if neighbors.all(choices => choices.is_empty()) { return 0 }
  plan.duration.micros().ceil_div(plan.interval.micros())
}

// How far into each interval a node pings. Dividing first would bunch the turns at the start.
fn turn_within(interval: Period, id: NodeId, count: Size) -> Duration {
  require id < count

  (interval.micros().mul_div(id, count, :floor) else never) * 1us
}

// Lets the messages that are on their way arrive, and makes the changes and restarts that are left.
fn Simulation.finish(edit self, end: Duration) {
  @deliver(none)
  @network.advance(end)
  @make_restarts(end)
}

spec fn has_restart(scenario: Scenario, end: Duration, id: Int) -> Bool {
  any restart in scenario.schedule.restarts { restart.at < end and restart.id == id }
}

// Whether the table gives two nodes a delay, or a change does before the end of the run.
pub spec fn has_route(scenario: Scenario, end: Duration, a: Int, b: Int) -> Bool {
  rows = scenario.delays.rows
  0 <= a < rows.size
    and 0 <= b < rows.size
    and a != b
    and (rows[a][b] is not none
      or any change in scenario.schedule.changes { change.at < end and adds_route(change, a, b) })
}

pub spec fn is_history_of(routes: RouteHistory, scenario: Scenario, end: Duration) -> Bool {
  routes.nodes() == scenario.delays.nodes() and every a in 0..routes.nodes() {
    every b in 0..routes.nodes() { routes.had_route(a, b) == has_route(scenario, end, a, b) }
  }
}

spec fn count_routes(routes: RouteHistory, id: Int) -> Int {
  range_list(0, routes.nodes()).count(other => other != id and routes.rows[id][other])
}

fn choose_neighbors(routes: RouteHistory, plan: Plan) -> List<List<NodeId>> {
  claim result.size == routes.nodes()
  claim every id, chosen in result {
    every other in chosen { other < routes.nodes() and routes.had_route(id, other) }
  }

  // A node has as many different neighbors as its routes and the plan allow.
  claim every chosen in result {
    every j in 0..chosen.size {
      every i in 0..j { chosen[i] != chosen[j] }
    }
  }

  claim every id, chosen in result { chosen.size == min(plan.neighbors, count_routes(routes, id)) }

  var rng = random.stream(plan.seed, neighbors_stream)
  everyone: List<NodeId> = List.filled_by(routes.nodes(), id => id)
  everyone.map(id => {
    reachable = everyone.filter(other => routes.had_route(id, other))
    prove identical(everyone, range_list(0, everyone.size))
    prove reachable.size == count_routes(routes, id)
    rng.sample(reachable, plan.neighbors)
  })
}

// Makes the restarts that are due by `now`. It has to come before anything that a node does then.
fn Simulation.make_restarts(edit self, now: Duration) {
  while @upcoming_restarts.last() is some(next) and next.at <= now {
    invariant every restart in @upcoming_restarts { (old @upcoming_restarts).has(restart) }

    @nodes[next.id].restart()
    _ = @upcoming_restarts.pop()
  }
}

fn Simulation.ping(edit self, from: NodeId, to: NodeId, now: Duration) {
  @make_restarts(now)
  _ = @contacts.add((from, to))
  @network.send(:ping(@nodes[from].ping(to, now)), now)
}

// Hands over each message that arrives by `limit`, or all of them if that's none.
fn Simulation.deliver(edit self, limit: Duration?) {
  while @network.deliver(limit) is some(delivery) {
    invariant every restart in @upcoming_restarts { (old @upcoming_restarts).has(restart) }

    @make_restarts(delivery.at)
    match delivery.message {
      :ping(ping) => @network.send(:reply(@nodes[ping.to].answer(ping)), delivery.at)
      :reply(reply) => if @nodes[reply.to].receive(reply, delivery.at) is none {
        @replies_ignored += 1
      }
    }
  }
}
