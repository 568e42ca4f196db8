pub fn at(x: F64, y: F64, height: Height = 0.0) -> Coordinate {
  Coordinate { position: vec2(x, y), height }
}

// Generated tests use these, since a generated float is seldom on the scale of a delay.
pub data Sample { x: i16, y: i16, height: u8 }

pub fn Sample.coordinate(self) -> Coordinate { at(F64(@x) / 10.0, F64(@y) / 10.0, F64(@height)) }

test predicted_delay {
  origin, origin                         => 0ms
  at(1.0, 1.0), at(4.0, 5.0)             => 5ms
  at(1.0, 1.0, 2.0), at(-2.0, -3.0, 0.5) => 7.5ms
  at(9.0, 9.0, 2.0), at(9.0, 9.0, 3.0)   => 5ms
  origin, at(0.0004, 0.0)                => 0us
  origin, at(0.0006, 0.0)                => 1us
}

test "a prediction is the same in both directions" (a: Sample, b: Sample) {
  expect predicted_delay(a.coordinate(), b.coordinate())
    == predicted_delay(b.coordinate(), a.coordinate())
}

// This is why a triple whose detour is shorter can't be fitted. The microsecond is for rounding.
test "no detour is predicted to beat the direct route" (a: Sample, via: Sample, b: Sample) {
  detour = predicted_delay(a.coordinate(), via.coordinate())
    + predicted_delay(via.coordinate(), b.coordinate())
  expect predicted_delay(a.coordinate(), b.coordinate()) <= detour + 1us
}
