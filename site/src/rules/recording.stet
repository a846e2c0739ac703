// What's kept of a voyage, so that it can be raced. It holds what happened, and not the presses,
// since those would sail another voyage at another frame rate.
import ./circle { Circle }
import ./logbook { Entry }
import ./sea { Sea }
import ./track { Fix }
import ./voyage { Voyage }

// A bubble's time in the raft. It has no `lost_ms` if it was still there at the end.
pub data Stay { circle: Circle, sealed_ms: Int, lost_ms: Int? = none }

// The `stays` are in the order that they began, and the `corners` are those of the voyage's track.
pub data Recording { sea: Sea, stays: List<Stay>, corners: List<Fix> }

pub fn Recording.new(voyage: Voyage) -> Recording {
  Recording { sea: voyage.sea, stays: stays_in(voyage.log), corners: voyage.track.corners }
}

fn stays_in(log: [Entry]) -> List<Stay> {
  var stays = List<Stay>()
  for entry in log { stays = stays_after(stays, entry) }
  stays
}

fn stays_after(stays: [Stay], entry: Entry) -> List<Stay> {
  sealed = entry.circles.filter(circle => {
    not stays.any(stay => stay.lost_ms is none and stay.circle == circle)
  })

  earlier = stays.map(stay => {
    is_lost = stay.lost_ms is none and not entry.circles.has(stay.circle)
    Stay { ..stay, lost_ms: if is_lost { entry.ms } else { stay.lost_ms } }
  })

  earlier + sealed.map(circle => Stay { circle, sealed_ms: entry.ms })
}

fn Stay.includes(self, ms: Int) -> Bool {
  @sealed_ms <= ms and not (@lost_ms is some(lost_ms) and lost_ms <= ms)
}

pub fn Recording.raft_at(self, ms: Int) -> List<Circle> {
  @stays.filter(stay => stay.includes(ms)).map(stay => stay.circle)
}

pub fn Recording.meters_at(self, ms: Size) -> F64 { track.meters_at(@corners, ms) }

// When the voyage ended, and how far it went in whole meters.
pub fn Recording.end(self) -> Fix { @corners[@corners.size - 1] }

// Each time at which the raft changed, in order, and then the end.
pub fn Recording.moments(self) -> List<Int> {
  changes = @stays.map(stay => stay.sealed_ms) + @stays.filter_map(stay => stay.lost_ms)
  var moments = Set.of([0] + changes.filter(ms => ms < @end().ms).sorted())
  moments.add(@end().ms)
  moments.keys()
}
