// The record of a voyage, which has an entry for each raft that the snail has had.
import ./circle { Circle, grip, holds_together }

// What made a raft differ from the one before.
pub type Change = launched | sealed(Circle) | popped(Circle, adrift: List<Circle>)

pub data Entry { ms: Int, meters: F64, change: Change, circles: List<Circle> }

// Whether an entry's change is all that differs between its raft and the one before, and a pop set
// adrift just the bubbles that it left without a connection.
pub spec fn Entry.follows(self, before: Entry) -> Bool {
  before.ms <= @ms and holds_together(@circles) and match @change {
    :launched => false
    :sealed(circle) => @circles == before.circles + [circle]
    :popped(circle, adrift) => is_permutation(@circles + adrift + [circle], before.circles)
      and every drifter in adrift {
        not drifter.touches(grip) and every kept in @circles { not drifter.touches(kept) }
      }
  }
}

pub data Totals { sealed: Int, popped: Int, adrift: Int, largest_raft: Int }

pub fn totals_of(log: [Entry]) -> Totals {
  Totals {
    sealed: log.count(entry => entry.change is :sealed(_)),
    popped: log.count(entry => entry.change is :popped(_, _)),
    adrift: log.sum(entry => entry.adrift().size),
    largest_raft: log.map(entry => entry.circles.size).max() else 0,
  }
}

pub fn Entry.adrift(self) -> List<Circle> {
  if @change is :popped(_, adrift) { adrift } else { [] }
}

test "the totals count each kind of change" {
  circle = Circle { x: 0, y: 0, radius: 100 }
  changes = [
    (Change.launched, 2),
    (:sealed(circle), 3),
    (:sealed(circle), 4),
    (:sealed(circle), 5),
    (:popped(circle, []), 4),
    (:sealed(circle), 5),
    (:popped(circle, [circle, circle, circle]), 1),
  ]

  log = changes.map(((change, size)) => {
    Entry { ms: 0, meters: 0.0, change, circles: List.filled(size, circle) }
  })

  expect totals_of(log) == Totals { sealed: 4, popped: 2, adrift: 3, largest_raft: 5 }
}
