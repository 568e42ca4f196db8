import ./delays { table_of }
import ./mirrors { nodes_that_measured }

test "pairs are compared if they have a route and a prediction, and the worst is first" {
  nodes = nodes_that_measured([0ms, 80ms, 160ms, none, 240ms])
  delays = table_of([[], [12], [50, 18], [1, 1, 1], [none, 30, none, 1]])
  expect compare(nodes, delays) == [
    Comparison { a: 0, b: 2, predicted: 20ms, actual: 50ms },
    Comparison { a: 0, b: 1, predicted: 10ms, actual: 12ms },
    Comparison { a: 1, b: 2, predicted: 20ms, actual: 18ms },
    Comparison { a: 1, b: 4, predicted: 30ms, actual: 30ms },
  ]
}

fn summary_of(errors: List<Int>) -> Errors? {
  summarize(errors.map(error => Comparison { a: 0, b: 1, predicted: 1s + error * 1ms, actual: 1s }))
}

test summary_of {
  []                                => none
  [-3]                              => Errors { median: 3ms, ninetieth: 3ms, worst: 3ms }
  [4, -9, 1]                        => Errors { median: 4ms, ninetieth: 9ms, worst: 9ms }
  [10, 9, 8, 7, 6, -5, -4, 3, 2, 1] => Errors { median: 5ms, ninetieth: 9ms, worst: 10ms }
}
