import vectors { vec3 }
import ./space { Sample, at }

const east = vec3(1.0, 0.0, 0.0)

fn unsure(coordinate: Coordinate) -> Estimate { Estimate { coordinate } }

test "a slow reply pushes a node away, and a quick one pulls it closer" {
  own = unsure(at(0.0, 30.0, 10.0))
  expect nudge(own, Estimate {}, 72ms, east).coordinate == at(0.0, 32.0, 12.0)
  expect nudge(own, Estimate {}, 8ms, east).coordinate == at(0.0, 28.0, 8.0)
  expect nudge(own, Estimate {}, 40ms, east).coordinate == own.coordinate
}

test "nodes at the same position come apart" {
  expect nudge(Estimate {}, Estimate {}, 32ms, east).coordinate == at(2.0, 0.0, 2.0)
}

test "a first move swerves, and ends as far from the neighbor as a straight one would" {
  neighbor = unsure(at(0.0, 40.0))
  (measured, gap) = each((72ms, 42.0), (8ms, 38.0))
  moved = nudge(Estimate {}, neighbor, measured, east).coordinate.position
  expect moved.x.is_near(2.0, 0.11)
  expect space.distance(moved, neighbor.coordinate.position).is_near(gap, 1e-9)
}

test "a pull stops at the neighbor's position and at a height of 0" {
  expect nudge(unsure(at(1.0, 0.0, 1.0)), unsure(at(0.0, 0.0, 500.0)), 0ms, east).coordinate
    == space.origin
}

test "the less confident node gives way more" {
  sure = Estimate { confidence: 0.75 }
  expect nudge(Estimate {}, sure, 40ms, east).coordinate.height.is_near(4.0, 1e-9)
  expect nudge(sure, Estimate {}, 40ms, east).coordinate.height.is_near(1.0, 1e-9)
}

test "confidence rises after a good prediction, and falls after a bad one" {
  own = Estimate { coordinate: at(40.0, 0.0), confidence: 0.5 }
  neighbor = Estimate { confidence: 0.5 }
  expect nudge(own, neighbor, 40ms, east).confidence == 0.5625
  expect nudge(own, neighbor, 160ms, east).confidence == 0.46875
  expect nudge(own, neighbor, 10ms, east).confidence == 0.46875
}

test "a node that has been right for a long time still follows a route change" {
  var own = Estimate {}
  for _ in 0..5000 { own = nudge(own, Estimate {}, 0ms, east) }
  expect own.confidence == 0.99

  for _ in 0..200 { own = nudge(own, Estimate {}, 50ms, east) }
  expect (space.predicted_delay(own.coordinate, space.origin) - 50ms).abs() < 1ms
}

test "a searching node jumps to a map that's far off, and doesn't pull on it" {
  placed = Estimate { coordinate: at(0.0, 5000.0, 10.0), confidence: 0.5 }
  expect nudge(placed, searching, 50ms, east) == placed
  expect nudge(searching, placed, 50ms, east).coordinate == at(20.0, 5000.0, 20.0)
  expect nudge(searching, placed, 4ms, east).coordinate == at(0.0, 5000.0, 0.0)
}

test "a searching node's spring is as any other, up to twice its length" {
  placed = unsure(at(0.0, 90.0, 10.0))
  measured = each(50ms, 100ms, 300ms)
  expect nudge(searching, placed, measured, east) == nudge(Estimate {}, placed, measured, east)
  expect nudge(placed, searching, measured, east) == nudge(placed, Estimate {}, measured, east)
}

test "searching nodes pull on each other as usual, and give up on the map after 100 replies" {
  var own = searching, usual = Estimate {}
  for _ in 0..100 {
    expect own.is_searching()
    own = nudge(own, Estimate { ..searching, coordinate: at(500.0, 0.0) }, 50ms, east)
    usual = nudge(usual, unsure(at(500.0, 0.0)), 50ms, east)
  }

  expect own == usual
}

type Percent = u8 where it <= 99

test "a measurement never makes the prediction for that neighbor worse" (
  own: (Sample, Percent),
  neighbor: (Sample, Percent),
  micros: u32,
) {
  before = Estimate { coordinate: own.0.coordinate(), confidence: F64(own.1) / 100.0 }
  other = Estimate { coordinate: neighbor.0.coordinate(), confidence: F64(neighbor.1) / 100.0 }
  measured = Int(micros) * 1us
  after = nudge(before, other, measured, east)

  old_prediction = space.predicted_delay(before.coordinate, other.coordinate)
  new_prediction = space.predicted_delay(after.coordinate, other.coordinate)
  expect min(old_prediction, measured) <= new_prediction <= max(old_prediction, measured)
}
