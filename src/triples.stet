// Finds the triples of nodes whose delays break the triangle inequality. In any geometry, with or
// without heights, a detour through a third node is at least as long as the direct route.
import ./delays { DelayTable }
import ./node { NodeId }

// Going from `from` to `to` by way of `via` is quicker than going directly.
pub data Triple { from: NodeId, via: NodeId, to: NodeId, direct: Duration, detour: Duration }

pub fn Triple.saving(self) -> Duration { @direct - @detour }

pub data Findings { count: Int, worst: List<Triple> }

spec fn is_shortcut(delays: DelayTable, from: Int, via: Int, to: Int) -> Bool {
  0 <= from < to < delays.rows.size
    and 0 <= via < delays.rows.size
    and via != from
    and via != to
    and delays.rows[from][to] is some(direct)
    and delays.rows[from][via] is some(first)
    and delays.rows[via][to] is some(second)
    and first.micros() + second.micros() < direct.micros()
}

// The triple is a shortcut, and both of its delays are the table's.
spec fn is_true(delays: DelayTable, triple: Triple) -> Bool {
  is_shortcut(delays, triple.from, triple.via, triple.to)
    and delays.rows[triple.from][triple.to] is some(direct)
    and delays.rows[triple.from][triple.via] is some(first)
    and delays.rows[triple.via][triple.to] is some(second)
    and triple.direct == direct
    and triple.detour.micros() == first.micros() + second.micros()
}

spec fn nodes_of(triple: Triple) -> (Int, Int, Int) { (triple.from, triple.to, triple.via) }

spec fn count_between(delays: DelayTable, from: Int, to: Int) -> Int {
  range_list(0, delays.rows.size).count(via => is_shortcut(delays, from, via, to))
}

spec fn count_from(delays: DelayTable, from: Int) -> Int {
  range_list(from + 1, delays.rows.size).sum(to => count_between(delays, from, to))
}

// Counts all the impossible triples, and returns up to `limit` of those whose detours save the
// most.
pub fn find(delays: DelayTable, limit: Size) -> Findings {
  claim every triple in result.worst { is_true(delays, triple) }
  claim result.worst.all_distinct(nodes_of)
  claim result.count == range_list(0, delays.rows.size).sum(from => count_from(delays, from))
  claim result.worst.size == min(result.count, limit)

  var count = 0, kept = Heap<Triple>()  // The mildest one is first.
  for from in 0..delays.nodes() {
    invariant kept.size == min(count, limit) and kept.items().all_distinct(nodes_of)
    invariant every held in kept.items() { is_true(delays, held) and held.from < from }

    for to in from + 1..delays.nodes() {
      invariant kept.size == min(count, limit) and kept.items().all_distinct(nodes_of)
      invariant every held in kept.items() {
        is_true(delays, held) and (held.from < from or (held.from == from and held.to < to))
      }

      found = shortcuts(delays, from, to)
      for at, triple in found {
        invariant kept.size == min(count, limit) and kept.items().all_distinct(nodes_of)
        invariant every held in kept.items() {
          is_true(delays, held)
            and (held.from < from or (held.from == from and held.to < to) or found[..at].has(held))
        }

        count += 1
        offer(edit kept, triple, limit)
      }
    }
  }

  Findings { count, worst: kept.unordered().sorted_by(rank) }
}

// Keeps a triple if there's room for it, or if it can take the place of a milder one.
fn offer(edit kept: Heap<Triple>, triple: Triple, limit: Size) {
  proved require kept.size <= limit and kept.items().all_distinct(nodes_of)
  proved require every held in kept.items() { nodes_of(held) != nodes_of(triple) }
  claim kept.size == min(old kept.size + 1, limit) and kept.items().all_distinct(nodes_of)
  claim every held in kept.items() { held == triple or (old kept).items().has(held) }

  if kept.size < limit {
    kept.push(triple, is_milder)
  } else if kept.peek() is some(mildest) and is_milder(mildest, triple) {
    kept.replace_first(triple, is_milder)
  }
}

fn shortcuts(delays: DelayTable, from: NodeId, to: NodeId) -> List<Triple> {
  require from < to < delays.nodes()
  claim every triple in result {
    is_true(delays, triple) and triple.from == from and triple.to == to
  }

  claim result.all_distinct(nodes_of)
  claim result.size == count_between(delays, from, to)

  var found = List<Triple>()
  direct = delays.between(from, to) else return found
  for via in 0..delays.nodes() {
    invariant every triple in found { triple.via < via }

    // Both legs are read along a row, which is far quicker than down a column.
    if via != from
        and via != to
        and delays.between(from, via) is some(first)
        and delays.between(to, via) is some(second)
        and first + second < direct {
      found.push(Triple { from, via, to, direct, detour: first + second })
    }
  }

  found
}

// The worst triple has the lowest rank, and node numbers settle ties.
fn rank(triple: Triple) -> (Duration, NodeId, NodeId, NodeId) {
  (-triple.saving(), triple.from, triple.to, triple.via)
}

fn is_milder(a: Triple, b: Triple) -> Bool { rank(a) > rank(b) }
