import random
import ./delays { table_of }
import ./history { full_mesh }
import ./node { Reply, Settings }
import ./spring { Estimate }

// Makes a node for each round trip, which it measures once against a node at the origin. They all
// move in the same direction, by a sixteenth of it, and rise by as much. So the predicted delay
// between two of them is an eighth of the longer round trip.
pub fn nodes_that_measured(round_trips: [Duration?], threshold: Duration = 0s) -> List<Node> {
  var nodes = List<Node>()
  for id, round_trip in round_trips {
    var member = Node.new(id, Settings { timeout: 1h, threshold }, random.new(1))
    if round_trip is some(time) {
      ping = member.ping(99, 0s)
      _ = member.receive(Reply { from: 99, to: id, id: ping.id, estimate: Estimate {} }, time)
    }

    nodes.push(member)
  }

  nodes
}

fn everyone(nodes: [Node]) -> Set<NodeId> { Set.of(nodes.map(member => member.id).reversed()) }

// Recommends among nodes that all have routes to each other. By default, they're all mirrors.
fn picks_for(
  client: NodeId,
  nodes: [Node],
  offered: Set<NodeId>? = none,
  limit: Size = 9,
) -> List<Recommendation> {
  recommend(nodes, offered else everyone(nodes), full_mesh(nodes.size), client, limit)
}

fn order_for(client: NodeId, nodes: [Node]) -> List<NodeId> {
  picks_for(client, nodes).map(pick => pick.mirror)
}

test "the nearest mirror is first, and a tie goes to the lower number" {
  nodes = nodes_that_measured([80ms, 0ms, 16ms, 40ms, 16ms])
  expect picks_for(1, nodes, limit: 3) == [
    Recommendation { mirror: 2, predicted: 2ms },
    Recommendation { mirror: 4, predicted: 2ms },
    Recommendation { mirror: 3, predicted: 5ms },
  ]
}

test "a move that isn't published doesn't affect the order" {
  nodes = nodes_that_measured([80ms, 0ms, 16ms], threshold: 1s)
  expect order_for(1, nodes) == [0, 2]
}

test "a node that never got a reply isn't recommended, and gets no recommendations" {
  nodes = nodes_that_measured([8ms, none, 800ms])
  expect order_for(0, nodes) == [2]
  expect order_for(1, nodes) == []
}

test "a node that restarted has no prediction until it counts another reply" {
  var nodes = nodes_that_measured([8ms, 16ms, 800ms])
  nodes[1].restart()
  ping = nodes[1].ping(0, 1s)
  expect order_for(0, nodes) == [2]
  expect order_for(1, nodes) == []

  reply = nodes[0].answer(ping)
  expect nodes[1].receive(reply, 1.008s) == 8ms
  expect order_for(0, nodes) == [1, 2]
  expect order_for(1, nodes) == [0, 2]
}

test "only mirrors are recommended" {
  nodes = nodes_that_measured([8ms, 8ms, 800ms])
  expect picks_for(0, nodes, offered: Set.of([0, 2])).map(pick => pick.mirror) == [2]
}

test "a mirror with no route is left out, and the next ones fill the list" {
  nodes = nodes_that_measured([0ms, 8ms, 16ms, 24ms, 32ms])
  routes = RouteHistory.new(table_of([[], [none], [1, 1], [1, 1, 1], [1, 1, 1, 1]]), [])
  expect recommend(nodes, everyone(nodes), routes, 0, 2).map(pick => pick.mirror) == [2, 3]
  expect recommend(nodes, Set.of([1]), routes, 0, 2) == []
}
