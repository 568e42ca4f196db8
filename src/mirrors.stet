// Recommends mirrors from what the nodes have published. The true delays play no part in the order.
import ./history { RouteHistory }
import ./node { Node, NodeId }
import ./space

pub data Recommendation { mirror: NodeId, predicted: Duration }

// Returns none if either node has measured nothing since it last started, as its position then
// means nothing.
pub fn predict(a: Node, b: Node) -> Duration? {
  claim (result is none) == (a.replies_since_start == 0 or b.replies_since_start == 0)
  claim if result is some(delay) { delay == space.predicted_delay(a.published, b.published) }

  if a.replies_since_start == 0 or b.replies_since_start == 0 { return none }
  space.predicted_delay(a.published, b.published)
}

spec fn is_better(a: Recommendation, b: Recommendation) -> Bool {
  a.predicted < b.predicted or (a.predicted == b.predicted and a.mirror < b.mirror)
}

// Whether a mirror may be recommended to a client. Both have to have heard something since they
// last started, which is when they have a prediction.
spec fn is_eligible(
  nodes: [Node],
  mirrors: Set<NodeId>,
  routes: RouteHistory,
  client: NodeId,
  mirror: NodeId,
) -> Bool {
  mirrors.has(mirror)
    and mirror != client
    and routes.had_route(client, mirror)
    and nodes[client].replies_since_start > 0
    and nodes[mirror].replies_since_start > 0
}

// Returns up to `limit` mirrors for a client, best first, from those that it has had a route to.
pub fn recommend(
  nodes: [Node],
  mirrors: Set<NodeId>,
  routes: RouteHistory,
  client: NodeId,
  limit: Size,
) -> List<Recommendation> {
  require client < nodes.size, routes.nodes() == nodes.size
  claim result.size <= limit
  claim every i in 0..result.size {
    every j in 0..i { is_better(result[j], result[i]) }
  }

  claim every pick in result {
    pick.mirror < nodes.size
      and is_eligible(nodes, mirrors, routes, client, pick.mirror)
      and predict(nodes[client], nodes[pick.mirror]) == pick.predicted
  }

  // An eligible mirror is left out only if the list is full of better ones.
  claim every mirror in 0..nodes.size {
    if is_eligible(nodes, mirrors, routes, client, mirror) {
      predict(nodes[client], nodes[mirror]) is some(predicted)
        and (result.has(Recommendation { mirror, predicted })
          or (result.size == limit
            and every pick in result { is_better(pick, Recommendation { mirror, predicted }) }))
    }
  }

  var candidates = List<Recommendation>()
  for mirror in 0..nodes.size {
    invariant every pick in candidates { pick.mirror < mirror }
    invariant every done in 0..mirror {
      if is_eligible(nodes, mirrors, routes, client, done) {
        predict(nodes[client], nodes[done]) is some(delay)
          and candidates.has(Recommendation { mirror: done, predicted: delay })
      }
    }

    if mirrors.has(mirror)
        and routes.had_route(client, mirror)
        and predict(nodes[client], nodes[mirror]) is some(predicted) {
      candidates.push(Recommendation { mirror, predicted })
    }
  }

  best(candidates, limit)
}

// Returns each node's recommendations.
pub fn recommend_to_all(
  nodes: [Node],
  mirrors: Set<NodeId>,
  routes: RouteHistory,
  limit: Size,
) -> List<List<Recommendation>> {
  claim before recommend(_, _, _, _, most) { most == limit }
  claim result.size == nodes.size
  claim every client, picks in result { picks == recommend(nodes, mirrors, routes, client, limit) }

  List.filled_by(nodes.size, client => recommend(nodes, mirrors, routes, client, limit))
}

fn best(candidates: [Recommendation], limit: Size) -> List<Recommendation> {
  proved require every i in 0..candidates.size {
    every j in 0..i { candidates[j].mirror < candidates[i].mirror }
  }

  claim result.size <= limit
  claim every i in 0..result.size {
    every j in 0..i { is_better(result[j], result[i]) }
  }

  claim every pick in result { candidates.has(pick) }
  claim every candidate in candidates {
    result.has(candidate)
      or (result.size == limit and every pick in result { is_better(pick, candidate) })
  }

  // Truncating would keep the room for every candidate, in each node's list.
  ranked = candidates.sorted_by(pick => (pick.predicted, pick.mirror))
  copy ranked.first_items(limit)
}
