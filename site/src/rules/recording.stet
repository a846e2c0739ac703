// What's kept of a voyage, so that it can be raced. It holds what happened, and not the presses,
// since those would sail another voyage at another frame rate.
import ./circle { Circle }
import ./logbook { Entry }
import ./sea { Sea }
import ./track { Fix }
import ./voyage { Voyage }

// A bubble's time in the raft. It has no `lost_ms` if it was still there at the end.
pub data Stay { circle: Circle, sealed_ms: Int, lost_ms: Int? = none }

// The `stays` are in the order that they began, and the `corners` are those of the voyage's track.
pub data Recording { sea: Sea, stays: List<Stay>, corners: List<Fix> }

pub fn Recording.new(voyage: Voyage) -> Recording {
  claim result.sea == voyage.sea and result.corners == voyage.track.corners

  // From each entry of the log until the next, it has just that entry's bubbles.
  claim every at, entry in voyage.log {
    every ms: Int {
      if entry.ms <= ms and (at + 1 == voyage.log.size or ms < voyage.log[at + 1].ms) {
        every circle: Circle { result.raft_at(ms).has(circle) == entry.circles.has(circle) }
      }
    }
  }

  Recording { sea: voyage.sea, stays: stays_in(voyage.log), corners: voyage.track.corners }
}

fn stays_in(log: [Entry]) -> List<Stay> {
  proved require every at in 1..log.size { log[at - 1].ms <= log[at].ms }
  claim agrees_with(result, log, log.size)

  var stays = List<Stay>()
  for at, entry in log {
    invariant agrees_with(stays, log, at)
    invariant if at == 0 { stays.is_empty() } else { are_no_later(stays, log[at - 1].ms) }

    stays = stays_after(stays, entry)
  }

  stays
}

fn stays_after(stays: [Stay], entry: Entry) -> List<Stay> {
  proved require are_no_later(stays, entry.ms)
  claim are_no_later(result, entry.ms)
  claim every ms: Int {
    every circle: Circle {
      if ms < entry.ms { is_held(result, ms, circle) == is_held(stays, ms, circle) }
    }
  }

  claim every ms: Int {
    every circle: Circle {
      if ms >= entry.ms { is_held(result, ms, circle) == entry.circles.has(circle) }
    }
  }

  sealed = entry.circles.filter(circle => {
    not stays.any(stay => stay.lost_ms is none and stay.circle == circle)
  })

  earlier = stays.map(stay => {
    is_lost = stay.lost_ms is none and not entry.circles.has(stay.circle)
    Stay { ..stay, lost_ms: if is_lost { entry.ms } else { stay.lost_ms } }
  })

  earlier + sealed.map(circle => Stay { circle, sealed_ms: entry.ms })
}

fn Stay.includes(self, ms: Int) -> Bool {
  @sealed_ms <= ms and not (@lost_ms is some(lost_ms) and lost_ms <= ms)
}

pub fn Recording.raft_at(self, ms: Int) -> List<Circle> {
  claim every circle: Circle { result.has(circle) == is_held(@stays, ms, circle) }

  @stays.filter(stay => stay.includes(ms)).map(stay => stay.circle)
}

pub fn Recording.meters_at(self, ms: Size) -> F64 { track.meters_at(@corners, ms) }

// When the voyage ended, and how far it went in whole meters.
pub fn Recording.end(self) -> Fix { @corners[@corners.size - 1] }

spec fn is_held(stays: [Stay], ms: Int, circle: Circle) -> Bool {
  any stay in stays { stay.circle == circle and stay.includes(ms) }
}

spec fn are_no_later(stays: [Stay], ms: Int) -> Bool {
  every stay in stays { stay.sealed_ms <= ms and (stay.lost_ms else ms) <= ms }
}

// Whether the stays give the rafts of the log's first `count` entries, each until the next.
spec fn agrees_with(stays: [Stay], log: [Entry], count: Int) -> Bool {
  every at in 0..min(count, log.size) {
    every ms: Int {
      if log[at].ms <= ms and (at + 1 == min(count, log.size) or ms < log[at + 1].ms) {
        every circle: Circle { is_held(stays, ms, circle) == log[at].circles.has(circle) }
      }
    }
  }
}
