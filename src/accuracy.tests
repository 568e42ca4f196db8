import ./delays { table_of }
import ./mirrors { nodes_that_measured }

test "pairs are compared if they have a route and a prediction, and the worst is first" {
  nodes = nodes_that_measured([0ms, 80ms, 160ms, none, 240ms])
  delays = table_of([[], [12], [50, 18], [1, 1, 1], [none, 30, none, 1]])
  expect compare(nodes, delays) == [
    Comparison { a: 0, b: 2, predicted: 20ms, actual: 50ms },
    Comparison { a: 0, b: 1, predicted: 10ms, actual: 12ms },
    Comparison { a: 1, b: 2, predicted: 20ms, actual: 18ms },
    Comparison { a: 1, b: 4, predicted: 30ms, actual: 30ms },
  ]
}

fn summary_of(errors: List<Int>) -> Errors? {
  summarize(errors.map(error => Comparison { a: 0, b: 1, predicted: 1s + error * 1ms, actual: 1s }))
}

test summary_of {
  []                                => none
  [-3]                              => Errors { median: 3ms, ninetieth: 3ms, worst: 3ms }
  [4, -9, 1]                        => Errors { median: 4ms, ninetieth: 9ms, worst: 9ms }
  [10, 9, 8, 7, 6, -5, -4, 3, 2, 1] => Errors { median: 5ms, ninetieth: 9ms, worst: 10ms }
}

test "errors that are a microsecond apart are in order, and equal ones go by node number" {
  nodes = nodes_that_measured([0ms, 0ms, 0ms])  // They predict no delay at all.
  var delays = table_of([[], [5], [5, 5]])
  delays.set(1, 2, 5001us)
  expect compare(nodes, delays).map(pair => (pair.a, pair.b)) == [(1, 2), (0, 1), (0, 2)]
}

// The definition in NOTES.md, with no sorting and no rounding.
fn least_not_exceeded(errors: [Int], percent: Int) -> Int? {
  errors.filter(bound => errors.count(error => error <= bound) * 100 >= errors.size * percent).min()
}

fn expect_defined_summary(signed: List<Int>) {
  errors = signed.map(error => error.abs())
  summary = summary_of(signed)
  expect summary?.median.ms() == least_not_exceeded(errors, 50)
  expect summary?.ninetieth.ms() == least_not_exceeded(errors, 90)
  expect summary?.worst.ms() == errors.max()
}

test "the statistics follow their definitions" (errors: List<i8>) {
  expect_defined_summary(errors.map(error => Int(error)))
}

test "the statistics follow their definitions for every count up to 120" {
  for count in 0..=120 {
    expect_defined_summary(List.filled_by(count, at => count - at))
  }
}
