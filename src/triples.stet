// Finds the triples of nodes whose delays break the triangle inequality. In any geometry, with or
// without heights, a detour through a third node is at least as long as the direct route.
import ./delays { DelayTable }
import ./node { NodeId }

// Going from `from` to `to` by way of `via` is quicker than going directly.
pub data Triple { from: NodeId, via: NodeId, to: NodeId, direct: Duration, detour: Duration }

pub fn Triple.saving(self) -> Duration { @direct - @detour }

pub data Findings { count: Int, worst: List<Triple> }

spec fn is_shortcut(delays: DelayTable, from: Int, via: Int, to: Int) -> Bool {
  0 <= from < to < delays.rows.size
    and 0 <= via < delays.rows.size
    and via != from
    and via != to
    and delays.rows[from][to] is some(direct)
    and delays.rows[from][via] is some(first)
    and delays.rows[via][to] is some(second)
    and first.micros() + second.micros() < direct.micros()
}

spec fn count_between(delays: DelayTable, from: Int, to: Int) -> Int {
  range_list(0, delays.rows.size).count(via => is_shortcut(delays, from, via, to))
}

spec fn count_from(delays: DelayTable, from: Int) -> Int {
  range_list(from + 1, delays.rows.size).sum(to => count_between(delays, from, to))
}

// Counts all the impossible triples, and returns up to `limit` of those whose detours save the
// most.
pub fn find(delays: DelayTable, limit: Size) -> Findings {
  claim every triple in result.worst { is_shortcut(delays, triple.from, triple.via, triple.to) }
  claim result.count == range_list(0, delays.rows.size).sum(from => count_from(delays, from))
  claim result.worst.size == min(result.count, limit)

  var count = 0, kept = Heap<Triple>()  // The mildest one is first.
  for from in 0..delays.nodes() {
    for to in from + 1..delays.nodes() {
      for triple in shortcuts(delays, from, to) {
        count += 1
        if kept.size < limit {
          kept.push(triple, is_milder)
        } else if kept.peek() is some(mildest) and is_milder(mildest, triple) {
          kept.replace_first(triple, is_milder)
        }
      }
    }
  }

  Findings { count, worst: kept.unordered().sorted_by(rank) }
}

fn shortcuts(delays: DelayTable, from: NodeId, to: NodeId) -> List<Triple> {
  require from < to < delays.nodes()
  claim every triple in result { is_shortcut(delays, triple.from, triple.via, triple.to) }
  claim result.size == count_between(delays, from, to)

  var found = List<Triple>()
  direct = delays.between(from, to) else return found
  for via in 0..delays.nodes() {
    // Both legs are read along a row, which is far quicker than down a column.
    if via != from
        and via != to
        and delays.between(from, via) is some(first)
        and delays.between(to, via) is some(second)
        and first + second < direct {
      found.push(Triple { from, via, to, direct, detour: first + second })
    }
  }

  found
}

// The worst triple has the lowest rank, and node numbers settle ties.
fn rank(triple: Triple) -> (Duration, NodeId, NodeId, NodeId) {
  (-triple.saving(), triple.from, triple.to, triple.via)
}

fn is_milder(a: Triple, b: Triple) -> Bool { rank(a) > rank(b) }
