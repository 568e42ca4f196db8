// What a scenario says will happen during the run. The network makes the changes to its routes, and
// the simulation, which has the nodes, makes the restarts.
import ./network { Change, ScheduledChange }
import ./node { NodeId }

pub data Restart { at: Duration, id: NodeId }

// Each list is in the order of the file.
pub data Schedule { changes: List<ScheduledChange> = [], restarts: List<Restart> = [] }

pub fn Schedule.add_change(edit self, at: Duration, change: Change) {
  @changes.push(ScheduledChange { at, change })
}

pub fn Schedule.size(self) -> Int { @changes.size + @restarts.size }

// Leaves out whatever comes too late for a run that ends at `end`.
pub fn Schedule.before(self, end: Duration) -> Schedule {
  Schedule {
    changes: @changes.filter(change => change.at < end),
    restarts: @restarts.filter(restart => restart.at < end),
  }
}
