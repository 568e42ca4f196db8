// Has each node probe its recommended mirrors, once the run is over.
import ./mirrors
import ./network { Network }
import ./node { Node, NodeId }
import ./prober { Prober }
import ./scenario { Scenario }
import ./simulation { Plan, Simulation }

const probes_per_mirror = 3

// Each node goes down all its recommendations until `wanted` mirrors have answered. Returns a
// prober for each node.
pub fn run(scenario: Scenario, plan: Plan, done: Simulation, wanted: Size) -> List<Prober> {
  routes = simulation.all_routes(scenario, plan.duration)
  var network = copy done.network
  var probers = List<Prober>()
  for client, member in done.nodes {
    var prober = Prober.new(member)
    for pick in mirrors.recommend(done.nodes, scenario.mirrors, client, done.nodes.size) {
      if prober.probes_answered == wanted { break }
      if routes.between(client, pick.mirror) is not none {
        try_mirror(edit prober, pick.mirror, done.nodes, edit network)
      }
    }

    probers.push(prober)
  }

  probers
}

// The clock starts again from 0s for each mirror, since a list of long timeouts could run it out.
// The network can't tell, because it has no changes left to make, and is empty in between.
fn try_mirror(edit prober: Prober, mirror: NodeId, nodes: [Node], edit network: Network) {
  for attempt in 0..probes_per_mirror {
    now = prober.timeout * attempt
    network.send(:ping(prober.probe(mirror, now)), now)
    deliver(edit prober, nodes, edit network, now + prober.timeout)
    if not prober.is_waiting() { break }
  }

  deliver(edit prober, nodes, edit network, none)
}

// Hands over each message that arrives by `limit`, or all of them if that's none.
fn deliver(edit prober: Prober, nodes: [Node], edit network: Network, limit: Duration?) {
  while network.deliver(limit) is some(delivery) {
    match delivery.message {
      :ping(ping) => network.send(:reply(nodes[ping.to].answer(ping)), delivery.at)
      :reply(reply) => prober.receive(reply, delivery.at)
    }
  }
}
