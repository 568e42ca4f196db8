// Compares what the nodes predict, and the mirrors that they pick, with the true delays.
import ./delays { DelayTable }
import ./mirrors
import ./network { Network }
import ./node { Node, NodeId }

pub data Comparison { a: NodeId, b: NodeId, predicted: Duration, actual: Duration }

pub fn Comparison.error(self) -> Duration { (@predicted - @actual).abs() }

// Returns each pair that has both a route and a prediction, with the largest error first.
pub fn compare(nodes: [Node], delays: DelayTable) -> List<Comparison> {
  var pairs = List<Comparison>()
  for a in 0..nodes.size {
    for b in a + 1..nodes.size {
      predicted = mirrors.predict(nodes[a], nodes[b]) else continue
      actual = delays.between(a, b) else continue
      pairs.push(Comparison { a, b, predicted, actual })
    }
  }

  pairs.sort_by_int(pair => -pair.error().micros())
  pairs
}

pub data Errors { median: Duration, ninetieth: Duration, worst: Duration }

// Returns none if there are no pairs.
pub fn summarize(pairs: [Comparison]) -> Errors? {
  errors = pairs.map(pair => pair.error()).sorted()
  worst = try errors.last()
  Errors { median: percentile(errors, 50), ninetieth: percentile(errors, 90), worst }
}

// How much further than the nearest mirror some picks were.
pub data ExtraDelay { mean: Duration, ninetieth: Duration, worst: Duration }

// `extra` covers the nearest and the further picks, and is none if there aren't any.
pub data Verdict { nearest: Size, further: Size, failed: Size, extra: ExtraDelay? }

// `picks` has each node's mirror. Only the nodes that have a mirror in reach are judged.
pub fn judge(
  picks: [NodeId?],
  offered: Set<NodeId>,
  network: Network,
  timeout: Duration,
) -> Verdict {
  var extras = List<Duration>(), failed = 0
  for client, pick in picks {
    others = offered.filter(mirror => mirror != client)
    least = others.filter_map(mirror => network.reach(client, mirror, timeout)).min() else continue
    if pick is some(mirror) and network.reach(client, mirror, timeout) is some(delay) {
      extras.push(delay - least)
    } else {
      failed += 1
    }
  }

  extras.sort()
  Verdict {
    nearest: extras.count(extra => extra == 0s),
    further: extras.count(extra => extra != 0s),
    failed,
    extra: extras.last().map(worst => ExtraDelay {
      mean: extras.sum(extra => extra.micros()) / extras.size * 1us,
      ninetieth: percentile(extras, 90),
      worst,
    }),
  }
}

// The least error that at least this share of the sorted errors don't exceed.
fn percentile(errors: [Duration], percent: Int) -> Duration {
  require not errors.is_empty(), 1 <= percent <= 100

  errors[(errors.size * percent).ceil_div(100) - 1]
}
