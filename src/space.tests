pub fn at(x: F64, y: F64, height: Height = 0.0) -> Coordinate {
  Coordinate { position: vec3(x, y, 0.0), height }
}

// Generated tests use these, since a generated float is seldom on the scale of a delay.
pub data Sample { x: i16, y: i16, z: i16, height: u8 }

pub fn Sample.coordinate(self) -> Coordinate {
  Coordinate { position: vec3(F64(@x), F64(@y), F64(@z)).scale(0.1), height: F64(@height) }
}

test predicted_delay {
  origin, origin                         => 0ms
  at(1.0, 1.0), at(4.0, 5.0)             => 5ms
  at(1.0, 1.0, 2.0), at(-2.0, -3.0, 0.5) => 7.5ms
  at(9.0, 9.0, 2.0), at(9.0, 9.0, 3.0)   => 5ms
  origin, at(0.0004, 0.0)                => 0us
  origin, at(0.0006, 0.0)                => 1us
}

expect distance(vec3(1.0, 1.0, 1.0), vec3(3.0, 4.0, 7.0)) == 7.0

expect to_milliseconds(1us) == 0.001
expect to_milliseconds(1234us) == 1.234
expect to_milliseconds(24h) == 86_400_000.0

test "a prediction is the distance in all three dimensions, plus both heights" (
  a: Sample,
  b: Sample,
) {
  (x, y, z) = (Int(a.x) - b.x, Int(a.y) - b.y, Int(a.z) - b.z)  // In tenths of a millisecond.

  // Doubling and then halving rounds the root to the nearest microsecond, without any floats.
  across = (((x * x + y * y + z * z) * 200 * 200).isqrt() + 1) / 2 * 1us
  expect predicted_delay(a.coordinate(), b.coordinate())
    == across + (Int(a.height) + b.height) * 1ms
}

// On a sphere, each axis is spread evenly from -1 to 1.
test "a random direction has a length of 1, and favors no part of the sphere" {
  var rng = random.new(each(1..4))
  directions = List.filled_by(10_000, _ => random_direction(edit rng))
  expect directions.all(direction => direction.length().is_near(1.0, 1e-12))

  for axis in [vec3(1.0, 0.0, 0.0), vec3(0.0, 1.0, 0.0), vec3(0.0, 0.0, 1.0)] {
    for low in [-1.0, -0.6, -0.2, 0.2, 0.6] {
      expect 1850 <= directions.count(direction => low <= direction.dot(axis) < low + 0.4) <= 2150
    }
  }
}

test "a prediction is the same in both directions" (a: Sample, b: Sample) {
  expect predicted_delay(a.coordinate(), b.coordinate())
    == predicted_delay(b.coordinate(), a.coordinate())
}

// This is why a triple whose detour is shorter can't be fitted. The microsecond is for rounding.
test "no detour is predicted to beat the direct route" (a: Sample, via: Sample, b: Sample) {
  detour = predicted_delay(a.coordinate(), via.coordinate())
    + predicted_delay(via.coordinate(), b.coordinate())
  expect predicted_delay(a.coordinate(), b.coordinate()) <= detour + 1us
}
