// Worlds of five nodes for tests to draw, with a model of their routes. There are so few delays
// that they often tie, or equal the timeout. A route's loss is all or nothing, so the model can
// tell what each probe will do.
import ./node { NodeId, Settings }
import ./simulation { Plan, usual }
import ./tables { route_number, table_text }

type Millis = u8 where it <= 7

// What happens to a route in the last second of the run, or just too late for it.
type Late = unchanged | rerouted(Millis) | cut | lossy | rerouted_too_late(Millis)

data Route { delay: Millis?, late: Late }

// The last node is always a mirror.
pub type World { routes: [Route; 10], is_client: [Bool; 4], is_doubled: Bool, timeout: Millis }

// How many mirrors to ask for, up to all the other nodes.
pub type MirrorCount = u8 where 1 <= it <= 4

fn World.route(self, a: NodeId, b: NodeId) -> Route { @routes[route_number(a, b)] }

pub fn World.is_mirror(self, id: NodeId) -> Bool { id == 4 or not @is_client[id] }

pub fn World.plan(self) -> Plan {
  settings = Settings { timeout: (Int(@timeout) + 1) * 1ms, threshold: 0s }
  Plan { ..usual, duration: 10s, settings }
}

pub fn World.text(self) -> Text {
  var text = table_text(5, (a, b) => F64(try @route(a, b).delay))
  if @is_doubled { text += "duplicate 100%\n" }
  for a in 0..5 {
    if @is_mirror(a) { text += "mirrors n{a}\n" }
    for b in 0..a {
      text += match @route(a, b).late {
        :unchanged => ""
        :rerouted(delay) => "at 9s route n{a} n{b} {delay}\n"
        :cut => "at 9s route n{a} n{b} -\n"
        :lossy => "at 9s loss 100% n{a} n{b}\n"
        :rerouted_too_late(delay) => "at 10s route n{a} n{b} {delay}\n"
      }
    }
  }

  text
}

// Whether there was a route at any time in the run.
pub fn World.had_route(self, a: NodeId, b: NodeId) -> Bool {
  a != b and (@route(a, b).delay is not none or @route(a, b).late is :rerouted(_))
}

// What a recommendation's `actual ms` has to say of the route as it is at the end.
pub fn World.actual(self, a: NodeId, b: NodeId) -> Text {
  route = @route(a, b)
  match (route.delay, route.late) {
    (_, :rerouted(delay)) => "{delay}.000"
    (none, _) | (_, :cut) => "no route"
    (_, :lossy) => "all lost"
    (some(delay), _) => "{delay}.000"
  }
}

// The delay at the end, if a probe would be answered in time.
pub fn World.reach(self, a: NodeId, b: NodeId) -> Duration? {
  route = @route(a, b)
  delay = match route.late {
    :unchanged | :rerouted_too_late(_) => try route.delay
    :rerouted(changed) => changed
    :cut | :lossy => return none
  }

  if delay > @timeout + 1 { return none }
  Int(delay) * 1ms
}
