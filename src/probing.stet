// Has each node probe its recommended mirrors, once the run is over.
import ./mirrors
import ./network { Network }
import ./node { Node, NodeId }
import ./prober { Prober }
import ./simulation { Simulation }

const probes_per_mirror = 3

// Each node goes down all its recommendations until `wanted` mirrors have answered. Returns a
// prober for each node.
pub fn run(done: Simulation, offered: Set<NodeId>, wanted: Size) -> List<Prober> {
  claim before Prober.probe(from, to, _) { offered.has(to) and done.history.had_route(from.id, to) }

  claim result.size == done.nodes.size
  claim every at, prober in result {
    prober.id == done.nodes[at].id
      and prober.timeout == done.nodes[at].settings.timeout
      and prober.probes_answered <= wanted
  }

  // No node that's heard nothing since it last started is chosen.
  claim every prober in result {
    if prober.chosen is some(best) {
      best.mirror < done.nodes.size and done.nodes[best.mirror].replies_since_start > 0
    }
  }

  var network = copy done.network
  var probers = List<Prober>()
  for member in done.nodes {
    var prober = Prober.new(member)
    for pick in mirrors.recommend(done.nodes, offered, done.history, member.id, done.nodes.size) {
      if prober.probes_answered == wanted { break }
      try_mirror(edit prober, pick.mirror, done.nodes, edit network)
    }

    probers.push(prober)
  }

  probers
}

// The clock starts again from 0s for each mirror, since a list of long timeouts could run it out.
// The network can't tell, because it has no changes left to make, and is empty in between.
fn try_mirror(edit prober: Prober, mirror: NodeId, nodes: [Node], edit network: Network) {
  claim old prober.probes_sent < prober.probes_sent <= old prober.probes_sent + 3
  claim prober.probes_answered <= old prober.probes_answered + 1

  claim prober.chosen == old prober.chosen or prober.chosen?.mirror == mirror

  // It gives up only after the third probe.
  claim prober.probes_answered > old prober.probes_answered
    or prober.probes_sent == old prober.probes_sent + 3

  for attempt in 0..probes_per_mirror {
    // Each attempt so far sent one probe, and none was answered.
    invariant prober.probes_sent == old prober.probes_sent + attempt
    invariant prober.probes_answered == old prober.probes_answered

    now = prober.timeout * attempt
    network.send(:ping(prober.probe(mirror, now)), now)
    deliver(edit prober, nodes, edit network, now + prober.timeout)
    if not prober.is_waiting() { break }
  }

  deliver(edit prober, nodes, edit network, none)
}

spec fn answered_or_awaited(prober: Prober) -> Int {
  prober.probes_answered + if prober.is_waiting() { 1 } else { 0 }
}

// Hands over each message that arrives by `limit`, or all of them if that's none.
fn deliver(edit prober: Prober, nodes: [Node], edit network: Network, limit: Duration?) {
  claim prober.probes_sent == old prober.probes_sent
  claim answered_or_awaited(prober) == answered_or_awaited(old prober)
  claim prober.probes_answered >= old prober.probes_answered
  claim prober.chosen == old prober.chosen or prober.chosen?.mirror == (old prober).awaited_mirror()

  while network.deliver(limit) is some(delivery) {
    invariant not prober.is_waiting() or prober.awaited_mirror() == (old prober).awaited_mirror()

    match delivery.message {
      :ping(ping) => network.send(:reply(nodes[ping.to].answer(ping)), delivery.at)
      :reply(reply) => prober.receive(reply, delivery.at)
    }
  }
}
