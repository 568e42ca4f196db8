// The text of the delay tables that tests share.
import ./node { NodeId }

// Writes a table of nodes named n0, n1 and so on. `delay` gives the milliseconds between two
// different nodes, or none for no route.
pub fn table_text(count: Size, delay: fn(NodeId, NodeId) -> F64?) -> Text {
  var text = ""
  for a in 0..count {
    text += "node n{a}"
    for b in 0..count {
      text += if a == b { " 0" } else if delay(a, b) is some(ms) { " {ms}" } else { " -" }
    }

    text += "\n"
  }

  text
}

// A table in which all the routes take the same time.
pub fn even_table(count: Size, milliseconds: F64) -> Text {
  table_text(count, (_, _) => milliseconds)
}

// Numbers the routes from 0, so that a test can draw them as an array. They go 1-0, 2-0, 2-1, 3-0
// and so on: first come all the routes among the nodes below the higher end.
pub fn route_number(a: NodeId, b: NodeId) -> Int {
  require a != b

  (low, high) = (min(a, b), max(a, b))
  routes_below = high * (high - 1) / 2
  routes_below + low
}

// Two nodes, a and b.
pub fn pair(milliseconds: Int) -> Text { "node a 0 {milliseconds}\nnode b {milliseconds} 0\n" }

// The route from a to c is slower than the detour through b.
pub const triangle = "node a 0 10 50\nnode b 10 0 20.5\nnode c 50 20.5 0\n"

// Three nodes whose only routes are to a hub.
pub const star = """
  node hub 0 80 80 80
  node a 80 0 - -
  node b 80 - 0 -
  node c 80 - - 0

  """

// A table that fits exactly: 30 nodes on a grid of 20ms squares, with access delays of up to 12ms.
pub fn grid() -> Text {
  table_text(30, (a, b) => {
    across = 20.0 * F64(a % 6 - b % 6).hypot(F64(a / 6 - b / 6))
    across + F64(a % 5 * 3 + b % 5 * 3)
  })
}

// Each of five nodes has its own access delay, in steps of 0.2ms, or else no routes.
pub type Access = [u8?; 5]

pub fn access_table(access: Access) -> Text {
  table_text(5, (a, b) => F64(Int(try access[a]) + try access[b]) / 5.0)
}

const cities_file: [u8] = embed "../examples/world.txt"

// The example of 24 cities, with its mirrors and changes.
pub fn cities() -> Text { cities_file.utf8_lossy() }
