// The imaginary space. A node has a position in the core of the network, which has three dimensions
// so that a globe fits, and a height above the core, which stands for the node's own access link.
// Lengths are in milliseconds.
import random
import vectors { Vec3, vec3 }

pub type Position = Vec3<F64>
pub type Height = F64 where it >= 0.0
pub data Coordinate { position: Position, height: Height }

pub const origin = Coordinate { position: vec3(0.0, 0.0, 0.0), height: 0.0 }

pub fn to_milliseconds(duration: Duration) -> F64 { F64(duration.micros()) / 1000.0 }

pub fn distance(a: Position, b: Position) -> F64 { (a - b).length() }

// Returns a vector of length 1. Every direction is equally likely.
pub fn random_direction(edit rng: random.Rng) -> Position {
  loop {
    point = vec3(rng.float() - 0.5, rng.float() - 0.5, rng.float() - 0.5)
    if point.length() <= 0.5 and point.normalize() is some(direction) { return direction }
  }
}

// A message goes down from one node, across the core and up to the other.
pub fn path_length(a: Coordinate, b: Coordinate) -> F64 {
  distance(a.position, b.position) + (a.height + b.height)
}

// The round trip that two coordinates predict, to the nearest microsecond.
pub fn predicted_delay(a: Coordinate, b: Coordinate) -> Duration {
  micros = (path_length(a, b) * 1000.0).round().to_int()
    else panic("coordinates stay on the scale of the delays that they were learned from")
  micros * 1us
}
