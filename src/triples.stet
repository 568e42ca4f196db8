// Finds the triples of nodes whose delays break the triangle inequality. In any geometry, with or
// without heights, a detour through a third node is at least as long as the direct route.
import ./delays { Delay, DelayTable }
import ./node { NodeId }

// Going from `from` to `to` by way of `via` is quicker than going directly.
pub data Triple { from: NodeId, via: NodeId, to: NodeId, direct: Delay, detour: Delay }

pub fn Triple.saving(self) -> Duration { @direct - @detour }

pub data Findings { count: Int, worst: List<Triple> }

spec fn is_shortcut(delays: DelayTable, from: Int, via: Int, to: Int) -> Bool {
  0 <= from < to < delays.rows.size
    and 0 <= via < delays.rows.size
    and via != from
    and via != to
    and delays.rows[from][to] is some(direct)
    and delays.rows[from][via] is some(first)
    and delays.rows[via][to] is some(second)
    and first.micros() + second.micros() < direct.micros()
}

// The triple is a shortcut, and both of its delays are the table's.
spec fn is_true(delays: DelayTable, triple: Triple) -> Bool {
  is_shortcut(delays, triple.from, triple.via, triple.to)
    and delays.rows[triple.from][triple.to] is some(direct)
    and delays.rows[triple.from][triple.via] is some(first)
    and delays.rows[triple.via][triple.to] is some(second)
    and triple.direct == direct
    and triple.detour.micros() == first.micros() + second.micros()
}

spec fn nodes_of(triple: Triple) -> (Int, Int, Int) { (triple.from, triple.to, triple.via) }

// `a` saves more than `b`, or as much and has the lower node numbers.
spec fn is_worse(a: Triple, b: Triple) -> Bool {
  a_saves = a.direct.micros() - a.detour.micros()
  b_saves = b.direct.micros() - b.detour.micros()
  a_saves > b_saves or (a_saves == b_saves and nodes_of(a) < nodes_of(b))
}

// The triple is in the list, or else the list is full of worse ones.
spec fn is_covered(list: [Triple], limit: Int, triple: Triple) -> Bool {
  list.has(triple) or (list.size == limit and every held in list { is_worse(held, triple) })
}

spec fn count_between(delays: DelayTable, from: Int, to: Int) -> Int {
  range_list(0, delays.rows.size).count(via => is_shortcut(delays, from, via, to))
}

spec fn count_from(delays: DelayTable, from: Int) -> Int {
  range_list(from + 1, delays.rows.size).sum(to => count_between(delays, from, to))
}

// Counts all the impossible triples, and returns up to `limit` of those whose detours save the
// most.
pub fn find(delays: DelayTable, limit: Size) -> Findings {
  claim every triple in result.worst { is_true(delays, triple) }
  claim result.worst.all_distinct(nodes_of)
  claim every i in 0..result.worst.size {
    every j in 0..i { is_worse(result.worst[j], result.worst[i]) }
  }

  claim every other: Triple {
    if is_true(delays, other) { is_covered(result.worst, limit, other) }
  }

  claim result.count == range_list(0, delays.rows.size).sum(from => count_from(delays, from))
  claim result.worst.size == min(result.count, limit)

  var count = 0, kept = Heap<Triple>()  // The mildest one is first.
  for from in 0..delays.nodes() {
    invariant has_worst_so_far(kept.items(), delays, limit, from, 0, [])

    // The prover can find this one and the next, but takes far longer.
    invariant count == range_list(0, from).sum(done => count_from(delays, done))

    for to in from + 1..delays.nodes() {
      invariant has_worst_so_far(kept.items(), delays, limit, from, to, [])

      // The earlier rows, and this one up to `to`.
      invariant count
        == range_list(0, from).sum(done => count_from(delays, done))
          + range_list(from + 1, to).sum(done => count_between(delays, from, done))

      found = shortcuts(delays, from, to)
      for at, triple in found {
        invariant has_worst_so_far(kept.items(), delays, limit, from, to, found[..at])

        count += 1
        offer(edit kept, triple, limit)
      }
    }
  }

  Findings { count, worst: kept.unordered().sorted_by(rank) }
}

// `kept` is a heap of the worst triples that the search has seen. Those are the triples of each
// pair before `from` and `to`, and the ones of that pair that are `done`.
spec fn has_worst_so_far(
  kept: [Triple],
  delays: DelayTable,
  limit: Int,
  from: Int,
  to: Int,
  done: [Triple],
) -> Bool {
  kept.size <= limit
    and kept.all_distinct(nodes_of)
    and is_heap(kept, is_milder)
    and (every held in kept { is_true(delays, held) and is_seen(held, from, to, done) })
    and every other: Triple {
      if is_true(delays, other) and is_seen(other, from, to, done) {
        is_covered(kept, limit, other)
      }
    }
}

spec fn is_seen(triple: Triple, from: Int, to: Int, done: [Triple]) -> Bool {
  triple.from < from or (triple.from == from and triple.to < to) or done.has(triple)
}

// Keeps a triple if there's room for it, or if it can take the place of a milder one.
fn offer(edit kept: Heap<Triple>, triple: Triple, limit: Size) {
  proved require kept.size <= limit and kept.items().all_distinct(nodes_of)
  proved require is_heap(kept.items(), is_milder)
  proved require every held in kept.items() { nodes_of(held) != nodes_of(triple) }
  claim kept.size == min(old kept.size + 1, limit) and kept.items().all_distinct(nodes_of)
  claim every held in kept.items() { held == triple or (old kept).items().has(held) }
  claim is_heap(kept.items(), is_milder)
  claim is_covered(kept.items(), limit, triple)
  claim every other: Triple {
    if is_covered((old kept).items(), limit, other) { is_covered(kept.items(), limit, other) }
  }

  proof heap_root_is_minimum(kept.items(), is_milder)

  if kept.size < limit {
    kept.push(triple, is_milder)
  } else if kept.peek() is some(mildest) and is_milder(mildest, triple) {
    kept.replace_first(triple, is_milder)
  }
}

fn shortcuts(delays: DelayTable, from: NodeId, to: NodeId) -> List<Triple> {
  require from < to < delays.nodes()
  claim every triple in result {
    is_true(delays, triple) and triple.from == from and triple.to == to
  }

  claim result.all_distinct(nodes_of)
  claim every other: Triple {
    if is_true(delays, other) and other.from == from and other.to == to { result.has(other) }
  }

  claim result.size == count_between(delays, from, to)

  var found = List<Triple>()
  direct = delays.between(from, to) else return found
  for via in 0..delays.nodes() {
    invariant every triple in found { triple.via < via }
    invariant every other: Triple {
      if is_true(delays, other) and other.from == from and other.to == to and other.via < via {
        found.has(other)
      }
    }

    // Both legs are read along a row, which is far quicker than down a column.
    if via != from
        and via != to
        and delays.between(from, via) is some(first)
        and delays.between(to, via) is some(second)
        and first + second < direct {
      found.push(Triple { from, via, to, direct, detour: first + second })
    }
  }

  found
}

// The worst triple has the lowest rank, and node numbers settle ties.
fn rank(triple: Triple) -> (Duration, NodeId, NodeId, NodeId) {
  (-triple.saving(), triple.from, triple.to, triple.via)
}

fn is_milder(a: Triple, b: Triple) -> Bool { rank(a) > rank(b) }
