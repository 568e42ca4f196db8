import random
import ./delays { table_of }
import ./mirrors { nodes_that_measured }
import ./scenario
import ./simulation
import ./tables
import ./worlds { World }

test "pairs are compared if they have a route and a prediction, and the worst is first" {
  nodes = nodes_that_measured([0ms, 80ms, 160ms, none, 240ms])
  delays = table_of([[], [12], [50, 18], [1, 1, 1], [none, 30, none, 1]])
  expect compare(nodes, delays) == [
    Comparison { a: 0, b: 2, predicted: 20ms, actual: 50ms },
    Comparison { a: 0, b: 1, predicted: 10ms, actual: 12ms },
    Comparison { a: 1, b: 2, predicted: 20ms, actual: 18ms },
    Comparison { a: 1, b: 4, predicted: 30ms, actual: 30ms },
  ]
}

fn summary_of(errors: List<Int>) -> Errors? {
  summarize(errors.map(error => Comparison { a: 0, b: 1, predicted: 1s + error * 1ms, actual: 1s }))
}

test summary_of {
  []                                => none
  [-3]                              => Errors { median: 3ms, ninetieth: 3ms, worst: 3ms }
  [4, -9, 1]                        => Errors { median: 4ms, ninetieth: 9ms, worst: 9ms }
  [10, 9, 8, 7, 6, -5, -4, 3, 2, 1] => Errors { median: 5ms, ninetieth: 9ms, worst: 10ms }
}

test "errors that are a microsecond apart are in order, and equal ones go by node number" {
  nodes = nodes_that_measured([0ms, 0ms, 0ms])  // They predict no delay at all.
  var delays = table_of([[], [5], [5, 5]])
  delays.set(1, 2, 5001us)
  expect compare(nodes, delays).map(pair => (pair.a, pair.b)) == [(1, 2), (0, 1), (0, 2)]
}

// The definition in NOTES.md, with no sorting and no rounding.
fn least_not_exceeded(errors: [Int], percent: Int) -> Int? {
  errors.filter(bound => errors.count(error => error <= bound) * 100 >= errors.size * percent).min()
}

fn expect_defined_summary(signed: List<Int>) {
  errors = signed.map(error => error.abs())
  summary = summary_of(signed)
  expect summary?.median.ms() == least_not_exceeded(errors, 50)
  expect summary?.ninetieth.ms() == least_not_exceeded(errors, 90)
  expect summary?.worst.ms() == errors.max()
}

test "the statistics follow their definitions" (errors: List<i8>) {
  expect_defined_summary(errors.map(error => Int(error)))
}

test "the statistics follow their definitions for every count up to 120" {
  for count in 0..=120 {
    expect_defined_summary(List.filled_by(count, at => count - at))
  }
}

// Every client is 1ms from mirror 0, and picks mirror 1, which is further by so many microseconds.
fn verdict_on(extras: List<Int>) -> Verdict {
  var delays = DelayTable.new(2 + extras.size), picks: List<NodeId?> = [none, none]
  for at, extra in extras {
    delays.set(2 + at, 0, 1ms)
    delays.set(2 + at, 1, 1ms + extra * 1us)
    picks.push(1)
  }

  judge(picks, Set.of([0, 1]), Network.new(delays, [], random.new(1)), 2ms)
}

test "the mean is rounded down, and covers the nearest picks but not the failed ones" {
  expect verdict_on([1001]) == Verdict { nearest: 0, further: 0, failed: 1, extra: none }
  expect verdict_on([1000, 0, 1001, 1, 2, 3, 4, 5, 6, 8, 0]) == Verdict {
    nearest: 2,
    further: 8,
    failed: 1,
    extra: ExtraDelay { mean: 102us, ninetieth: 8us, worst: 1ms },
  }
}

test "a mirror is in reach at any loss under 100%" {
  (loss, judged) = each(("99.99999999999999%", 1), ("100%", 0))
  given = scenario.parse(tables.pair(1) + "mirrors b\nloss {loss}")
  network = simulation.run(given, simulation.usual).network
  expect judge([1, none], given.mirrors, network, 1ms).nearest == judged
}

// A place among the other mirrors. One that's past the last stands for no pick.
type Pick = u8 where it <= 4

test "picks are judged as the definitions say" (world: World, drawn: [Pick; 5]) {
  var picks = List<NodeId?>(), extras = List<Int>(), failed = 0
  for client in 0..5 {
    others = List.filled_by(5, id => id).filter(id => id != client and world.is_mirror(id))
    pick = others.get(drawn[client]).map(id => Size(id))
    picks.push(pick)

    in_reach = others.filter_map(mirror => world.reach(client, mirror))
    if pick is some(mirror) and world.reach(client, mirror) is some(delay) {
      extras.push(in_reach.map(other => (delay - other).micros()).max() else never)
    } else if not in_reach.is_empty() {
      failed += 1
    }
  }

  given = scenario.parse(world.text())
  network = simulation.run(given, world.plan()).network
  verdict = judge(picks, given.mirrors, network, world.plan().settings.timeout)
  expect verdict.nearest == extras.count(extra => extra == 0) and verdict.failed == failed
  expect verdict.further == extras.count(extra => extra > 0)
  expect verdict.extra?.mean.micros()
    == if extras.is_empty() { none } else { extras.sum() / extras.size }
  expect verdict.extra?.ninetieth.micros() == least_not_exceeded(extras, 90)
  expect verdict.extra?.worst.micros() == extras.max()
}
