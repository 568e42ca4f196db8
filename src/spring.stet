// How one measurement moves a node. This follows Vivaldi (Dabek, Cox, Kaashoek and Morris, 2004):
// a spring joins the node to its neighbor, and is at rest when its length is the measured delay.
import ./space { Coordinate, Position }

// A node is never quite sure, or it would ignore every later measurement.
const max_confidence = 0.99

// The most of a prediction's error that one measurement corrects.
const stiffness = 0.25

// The most that one measurement counts for in a node's confidence.
const confidence_gain = 0.25

// How many replies from other searching nodes it takes for one to give up its search for the map.
// Without a limit, nodes that all restarted together would search for good.
const patience = 100

// How many times its length a spring from a searching node to the map can be, and still pull.
const max_stretch = 2.0

pub type Confidence = F64 where 0.0 <= it <= max_confidence

// Where a node believes that it is, and how well that has predicted its recent measurements.
pub data Estimate {
  coordinate: Coordinate = space.origin,
  confidence: Confidence = 0.0,
  patience_left: Size = 0,  // The node searches for at most this many more replies.
}

// Springs only hold the distances between nodes, so their map can drift far from the origin. A
// node that goes back there searches for the map, until it hears from one that isn't searching.
pub const searching = Estimate { patience_left: patience }

pub fn Estimate.is_searching(self) -> Bool { @patience_left > 0 }

// What a measurement does to the node that made it.
type Move = pull | jump | stay_put

// A spring from a searching node to the map may be stretched by the whole drift. Then the searching
// end jumps to the other, which stays put.
fn choose_move(own: Estimate, neighbor: Estimate, predicted: F64, actual: F64) -> Move {
  is_overstretched = predicted > max_stretch * actual
  match (own.is_searching(), neighbor.is_searching()) {
    (true, false) if is_overstretched => :jump
    (false, true) if is_overstretched => :stay_put
    else => :pull
  }
}

// Returns a node's estimate after it has measured a round trip to a neighbor. `escape` is a random
// direction of length 1, for a first move or a jump, and for when the two are at the same position.
pub fn nudge(own: Estimate, neighbor: Estimate, measured: Duration, escape: Position) -> Estimate {
  // No reply starts a search. Each one brings a search nearer to its end, and one from a node that
  // isn't searching ends it.
  claim result.patience_left <= max(own.patience_left - 1, 0)
  claim neighbor.is_searching() or not result.is_searching()

  predicted = space.path_length(own.coordinate, neighbor.coordinate)
  actual = space.to_milliseconds(measured)

  // The less confident end of the spring gives way more.
  own_doubt = 1.0 - own.confidence
  weight = own_doubt / (own_doubt + (1.0 - neighbor.confidence))

  coordinate = match choose_move(own, neighbor, predicted, actual) {
    :stay_put => return own
    :jump => beside(neighbor.coordinate, actual, escape)
    :pull => {
      push = stiffness * weight * (actual - predicted)
      pushed(own.coordinate, neighbor.coordinate.position, push, escape)
    }
  }

  confidence =
    own.confidence + confidence_gain * weight * (agreement(predicted, actual) - own.confidence)
  is_still_searching = own.is_searching() and neighbor.is_searching()
  Estimate {
    coordinate,
    confidence: min(confidence, max_confidence),
    patience_left: if is_still_searching { own.patience_left - 1 } else { 0 },
  }
}

// Returns a coordinate whose path to `other` has this length, or is as short as `other`'s height
// allows. The position and the height take half each.
fn beside(other: Coordinate, length: F64, direction: Position) -> Coordinate {
  half = max(length - other.height, 0.0) / 2.0
  Coordinate { position: other.position + direction.scale(half), height: half }
}

// Returns 1 for a perfect prediction, and less for a worse one, down to 0.
fn agreement(predicted: F64, actual: F64) -> F64 {
  if predicted == actual { 1.0 } else { min(predicted, actual) / max(predicted, actual) }
}

// Moves `own` away from `other` by `push`, or toward it if that's negative. The position and the
// height take half each. A pull stops at the other's position, and at a height of 0.
fn pushed(own: Coordinate, other: Position, push: F64, escape: Position) -> Coordinate {
  gap = space.distance(own.position, other)
  step = max(push / 2.0, -gap)

  // All nodes start at the origin. If they left it straight toward or away from each other, they
  // could all be on one line, or in one plane, and no spring would lead out of it. So a node's
  // first move swerves, though it ends just as far from `other`.
  position = if own.position == space.origin.position {
    away = (own.position + escape.scale(step.abs()) - other).normalize() else escape
    other + away.scale(gap + step)
  } else {
    away = (own.position - other).normalize() else escape
    own.position + away.scale(step)
  }

  Coordinate { position, height: max(own.height + push / 2.0, 0.0) }
}
