import ./logbook { totals_of }
import ./sea { Sea }
import ./track { meters_at }

fn sail(seed: u16, is_ready: fn(Voyage) -> Bool) -> Voyage {
  var voyage = Voyage(Sea { seed })
  while voyage.ending() is none {
    voyage.hold()
    _ = voyage.advance(40)
    if is_ready(voyage) { _ = voyage.release() }
  }

  voyage
}

test "the pilot usually sees the dawn" {
  var survived = 0
  for seed in 0..40 {
    if sail(u16(seed), should_seal).ending() == :saw_dawn { survived += 1 }
  }

  expect survived >= 28
}

test "a voyage that's never short of air has the same figures, whatever the rules for sinking" {
  voyage = sail(8, should_seal)
  expect voyage.meters.is_near(68_113.826, 0.001) and voyage.log.size == 110
  expect voyage.pose.depth.is_near(301.640, 0.001)
}

test "a raft of small bubbles nearly always lasts, but is slow" {
  voyages = List.filled_by(20, seed => sail(u16(seed), voyage => voyage.foot.air >= 150))
  expect voyages.count(voyage => voyage.ending() == :saw_dawn) >= 18
  expect voyages.all(voyage => voyage.meters < 25_000.0)
}

test "each entry of the log follows from the one before" {
  seed = each(1, 2, 3)
  voyage = sail(u16(seed), should_seal)
  log = voyage.log
  expect log[0].change == :launched and totals_of(log).popped > 10
  for at in 1..log.size {
    (before, entry) = (log[at - 1], log[at])
    expect before.ms <= entry.ms and before.meters <= entry.meters <= voyage.meters
    match entry.change {
      :launched => panic("a voyage is launched once")
      :sealed(circle) => expect entry.circles == before.circles + [circle]
      :popped(circle, adrift) => {
        kept = before.circles.filter(other => other != circle and not adrift.has(other))
        expect kept.size == entry.circles.size and kept.all(other => entry.circles.has(other))
        expect kept.size + 1 + adrift.size == before.circles.size
      }
    }
  }
}

test "two bubbles that wear out in the same step both pop in it" {
  var voyage = Voyage(Sea { seed: 29 })
  while voyage.ms < 34_880 {
    voyage.hold()
    _ = voyage.advance(20)
    if should_seal(voyage) { _ = voyage.release() }
  }

  expect voyage.advance(20).size == 2
  expect voyage.raft.bubbles.all(bubble => voyage.ms_left(bubble) > 0)
}

// Sails as the pilot would, and stops short of any seal that's due at `until_ms`.
fn sail_until(seed: u16, until_ms: Int) -> Voyage {
  var voyage = Voyage(Sea { seed })
  while voyage.ms < until_ms and voyage.ending() is none {
    if should_seal(voyage) { _ = voyage.release() }
    voyage.hold()
    _ = voyage.advance(100)
  }

  voyage
}

test "a snail that's left with a tall raft that's too small goes down slowly at first" {
  var voyage = sail_until(99, 69_400)
  hung_at = voyage.pose.depth
  expect voyage.is_sinking() and voyage.trim.draft > hung_at + 500.0
  _ = voyage.advance(1000)
  expect hung_at < voyage.pose.depth < hung_at + 5.0
}

test "a bubble that isn't enough to save a snail doesn't push it down" {
  var sealed = sail_until(74, 65_600)
  var idle = copy sealed
  expect sealed.release() is not none and sealed.is_sinking()
  _ = sealed.advance(1000)
  _ = idle.advance(1000)
  expect sealed.pose.depth <= idle.pose.depth
}

// Frames of 20 ms are single steps, so this sees every moment at which the speed changes.
test "a voyage's track is within five meters of it after every step" {
  var voyage = Voyage(Sea { seed: each(8, 24, 42) }), sailed: List<(Int, F64)> = []
  while voyage.ending() is none {
    voyage.hold()
    _ = voyage.advance(20)
    sailed.push((voyage.ms, voyage.meters))
    if should_seal(voyage) { _ = voyage.release() }
  }

  expect voyage.track.corners.size < 150
  for (ms, meters) in sailed {
    expect meters_at(voyage.track.corners, ms).is_near(meters, 5.0)
  }
}
