import ./pilot { should_seal }
import ./sailors { Sailor, sail }

fn launch(seed: u16 = 7) -> Voyage { Voyage(Sea { seed }) }

fn wait_for_foot(edit voyage: Voyage, is_exposed: Bool) {
  while voyage.is_foot_exposed() != is_exposed { _ = voyage.advance(10) }
}

test "a snail that's left alone loses its bubbles, and sinks" {
  var voyage = launch()
  losses = voyage.advance(voyage_ms)
  expect voyage.ending() == :sank and 45_000 < voyage.ms < 70_000

  // The first to go is the large one that stands in the sun, though a wetter one is larger.
  expect losses[0].popped.circle.radius == 200
  expect voyage.raft.bubbles.size + losses.sum(loss => 1 + loss.adrift.size) == 5
}

test "a bubble holds as much air as the foot was seen to catch" (seed: u16) {
  var voyage = launch(seed), exposed_ms = 0
  voyage.hold()
  wait_for_foot(edit voyage, true)
  while voyage.cup_at().y > voyage.sea.height_at(foot_x, voyage.ms) {
    _ = voyage.advance(10)
    exposed_ms += 10
  }

  promised = voyage.next_berth()
  bubble = voyage.release() else panic("the first wave makes a bubble")
  expect bubble.circle.radius == (min(exposed_ms, 1500) * 80).isqrt()
  expect bubble.circle == promised
}

test "letting go in a trough makes nothing" {
  var voyage = launch()
  voyage.hold()
  _ = voyage.advance(200)
  expect voyage.next_berth() is none and voyage.release() is none
  expect voyage.raft.bubbles.size == 5
}

test "a bubble rolls astern on a wave's face, and ahead on its back" {
  var early = launch()
  early.hold()
  wait_for_foot(edit early, true)
  var late = copy early
  _ = early.advance(300)
  wait_for_foot(edit late, false)
  _ = late.advance(200)
  expect early.release() is some(bubble) and bubble.circle.x < 0
  expect late.release() is some(bubble) and bubble.circle.x > 0
}

test "a sinking snail can be saved by the next waves" {
  var voyage = launch()
  while not voyage.is_sinking() { _ = voyage.advance(100) }
  for _ in 0..2 {
    voyage.hold()
    wait_for_foot(edit voyage, true)
    wait_for_foot(edit voyage, false)
    _ = voyage.release()
  }

  expect voyage.ending() is none and not voyage.is_sinking()
}

test "nothing changes once the voyage is over" {
  var voyage = launch()
  _ = voyage.advance(voyage_ms)
  over = copy voyage
  voyage.hold()
  expect voyage.advance(5000).is_empty() and voyage.release() is none
  expect voyage == over
}

test "a faster screen sails the same distance" {
  var slow = launch(), fast = launch()
  for _ in 0..600 { _ = slow.advance(50) }
  for _ in 0..7500 { _ = fast.advance(4) }
  expect slow.meters.is_near(fast.meters, 2.0)
}

// The air has to follow the waves within a frame, and not just from one frame to the next.
test "a long frame comes to the same as the short ones that it's made of" (seed: u16, steps: u8) {
  var whole = launch(seed), losses = List<Loss>()
  _ = whole.advance(36_000)
  whole.hold()
  var parts = copy whole
  for _ in 0..Int(steps) { losses.extend(parts.advance(20)) }
  expect whole.advance(20 * Int(steps)) == losses and whole == parts
}

test "two bubbles that wear out in the same step both pop in it" {
  var voyage = launch(seed: 29)
  while voyage.ms < 34_880 {
    voyage.hold()
    _ = voyage.advance(20)
    if should_seal(voyage) { _ = voyage.release() }
  }

  expect voyage.advance(20).size == 2
  expect voyage.raft.bubbles.all(bubble => voyage.ms_left(bubble) > 0)
}

test "a voyage that's never short of air has the same figures, whatever the rules for sinking" {
  voyage = sail(8, [40], should_seal)
  expect voyage.meters.is_near(68_113.826, 0.001) and voyage.log.size == 110
  expect voyage.pose.depth.is_near(301.640, 0.001)
}

// Frames of 20 ms are single steps, so these voyages can stop or seal at any of them.
fn sail_on(edit voyage: Voyage, until_ms: Int, holds: [(Int, Int)] = []) {
  Sailor.scripted(:holding(holds)).sail_until(edit voyage, until_ms, frame_ms: 20)
}

fn sink_without_rising(edit voyage: Voyage) {
  while voyage.ending() is none {
    depth = voyage.pose.depth
    _ = voyage.advance(20)
    expect voyage.pose.depth >= depth
  }

  expect voyage.ending() == :sank
}

fn float_in_tenths(voyage: Voyage) -> Int { 10 * voyage.raft.lift() / weight_at(voyage.ms) }

test "a snail that loses every bubble goes down from where it hung, slowly at first" {
  var voyage = launch()
  sail_on(edit voyage, 70_900, holds: [(4000, 5500), (39_000, 40_000)])
  hung_at = voyage.pose.depth
  expect voyage.raft.bubbles.size == 3

  // The grip's radius is 220, so none of it is out of the water.
  expect hung_at > 700.0
  sail_on(edit voyage, 70_920)
  expect voyage.raft.bubbles.is_empty()

  var later = copy voyage
  sail_on(edit later, 73_000)
  expect hung_at + 10.0 < later.pose.depth < hung_at + 50.0

  sink_without_rising(edit voyage)
  expect voyage.ms == 78_920 and voyage.meters.is_near(3900.0, 50.0)
}

test "a snail that's left with one low bubble doesn't rise to hang from it" {
  var voyage = launch(seed: 42)
  sail_on(edit voyage, 50_100, holds: [(8000, 10_000), (34_000, 36_000)])
  hung_at = voyage.pose.depth
  expect voyage.raft.bubbles.size == 3
  sail_on(edit voyage, 50_200)
  expect voyage.raft.bubbles.size == 1 and float_in_tenths(voyage) == 2
  sail_on(edit voyage, 51_700)
  expect voyage.pose.depth >= hung_at
  sink_without_rising(edit voyage)
  expect voyage.ms == 58_160
}

test "a snail that's left alone doesn't rise at all after its third pop" {
  var voyage = launch()
  sail_on(edit voyage, 45_140)
  expect voyage.log.map(entry => (entry.ms + 50) / 100) == [0, 377, 411, 451]
  expect float_in_tenths(voyage) == 6
  sink_without_rising(edit voyage)
  expect voyage.ms == 53_140 and voyage.meters.is_near(2400.0, 50.0)
}

test "a snail that's left with a tall raft that's too small goes down slowly at first" {
  var voyage = launch(seed: 99)
  Sailor.pilot.sail_until(edit voyage, 69_400)
  hung_at = voyage.pose.depth
  expect voyage.is_sinking() and voyage.trim.draft > hung_at + 500.0
  _ = voyage.advance(1000)
  expect hung_at < voyage.pose.depth < hung_at + 5.0
}

test "a bubble that isn't enough to save a snail doesn't push it down" {
  var sealed = launch(seed: 74)
  Sailor.pilot.sail_until(edit sealed, 65_600)
  var idle = copy sealed
  expect sealed.release() is not none and sealed.is_sinking()
  _ = sealed.advance(1000)
  _ = idle.advance(1000)
  expect sealed.pose.depth <= idle.pose.depth
}

test "one bubble from the next crest saves that snail" {
  var voyage = launch()
  sail_on(edit voyage, 47_500, holds: [(45_500, 47_500)])
  expect voyage.is_sinking() and voyage.release() is not none
  expect voyage.raft.bubbles.size == 3 and float_in_tenths(voyage) >= 10
  sail_on(edit voyage, 55_000)
  expect voyage.ending() is none and not voyage.is_sinking() and voyage.pose.sunk_ms == 0
}

test "a snail that sinks again soon after a rescue has less than eight seconds" {
  var voyage = launch()
  sail_on(edit voyage, 58_400, holds: [(45_140, 46_880), (56_260, 58_400)])

  // The first spell of sinking has long been paid back, so this is just the second.
  expect voyage.is_sinking() and voyage.pose.sunk_ms == 58_400 - 56_260
  expect voyage.release() is not none and not voyage.is_sinking() and voyage.pose.sunk_ms == 2140

  // It's afloat for 260 ms before the next pop.
  sail_on(edit voyage, 58_660)
  expect voyage.is_sinking() and voyage.pose.sunk_ms == 2140 - 2 * 260
  sink_without_rising(edit voyage)
  expect voyage.ms == 58_660 + 8000 - 1620
}

test "a snail that's too deep for any crest catches no air, and is lost when its time is up" {
  var voyage = launch()
  sail_on(edit voyage, 72_000, holds: [(4000, 5500), (39_000, 40_000)])
  voyage.hold()
  while voyage.ending() is none {
    _ = voyage.advance(20)
    expect voyage.foot.air == 0
  }

  expect voyage.ending() == :sank and voyage.ms == 78_920
}

// The player holds for a while and rests for a while, over and over, whatever the waves are doing.
test "however it's sailed, a sinking snail keeps going down" (seed: u16, hold: u8, rest: u8) {
  var voyage = launch(seed)
  (hold_ms, round_ms) = (20 * Int(hold), 20 * Int(hold) + 100 * Int(rest) + 20)
  while voyage.ending() is none {
    if voyage.ms % round_ms < hold_ms { voyage.hold() } else { _ = voyage.release() }
    (depth, was_sinking) = (voyage.pose.depth, voyage.is_sinking())
    _ = voyage.advance(20)
    if was_sinking { expect voyage.pose.depth > depth }
  }
}

// The player takes some of each wave's air, which builds rafts of many heights. The grip's radius
// is 220, so that's how deep a snail has to be for none of it to be in the air.
test "whatever is left of its raft, a sinking snail goes under, and then slowly down" (
  seed: u16,
  greed: u8,
) {
  var voyage = launch(seed), hung_at = 0.0, afloat_ms = 0
  while voyage.ending() is none {
    voyage.hold()
    was_afloat = not voyage.is_sinking()
    _ = voyage.advance(100)
    if was_afloat { (hung_at, afloat_ms) = (voyage.pose.depth, voyage.ms) }
    if voyage.is_sinking() {
      if voyage.pose.sunk_ms <= 2000 { expect voyage.pose.depth < max(hung_at, 220.0) + 25.0 }
      if voyage.ms - afloat_ms >= 1500 { expect voyage.pose.depth > 220.0 }
    }

    if voyage.foot.air >= 300 + 2 * Int(greed) { _ = voyage.release() }
  }
}

// Holds until the gold has passed the foot, and lets go.
fn take_crest(edit voyage: Voyage) -> Bubble? {
  voyage.hold()
  while voyage.is_gold_at(foot_x) and voyage.ending() is none { _ = voyage.advance(20) }
  voyage.release()
}

// Sails to the end, and returns the longest time afloat without a gold crest that would make a
// bubble, for a player who only presses once it's there. `is_wanted` says which crests are taken.
fn longest_wait(take voyage: Voyage, is_wanted: fn(Voyage) -> Bool) -> Int {
  var since_ms = voyage.ms, longest = 0, was_gold = true
  while voyage.ending() is none {
    if voyage.is_gold_at(foot_x) and not was_gold {
      var trial = copy voyage
      if take_crest(edit trial) is not none {
        since_ms = voyage.ms
        if is_wanted(voyage) { voyage = trial }
      }
    }

    if voyage.is_sinking() { since_ms = voyage.ms }
    was_gold = voyage.is_gold_at(foot_x)
    _ = voyage.advance(20)
    longest = max(longest, voyage.ms - since_ms)
  }

  longest
}

// Two bubbles, one on top of the other, leave this snail hanging deep as the noon calm sets in.
fn low_raft(until_ms: Int, late_ms: Int = 0) -> Voyage {
  var voyage = launch(seed: 2)
  holds = [41_000, 47_000].map(from => (from + late_ms, from + late_ms + 1000))
  sail_on(edit voyage, until_ms, holds: holds)
  voyage
}

test "a snail on a low raft has a chance at a bubble every six seconds of the noon calm" {
  late_ms = each(-100, 0, 100)
  expect not low_raft(71_000, late_ms: late_ms).is_sinking()
  expect longest_wait(low_raft(48_200, late_ms: late_ms), _ => false) < 6000
}

test "that snail seals a bubble by 68 seconds, as large as the air that it caught above the water" {
  var voyage = low_raft(61_000), exposed_ms = 0
  while not voyage.is_gold_at(foot_x) and voyage.ms < 68_000 { _ = voyage.advance(20) }
  voyage.hold()
  while voyage.is_gold_at(foot_x) {
    if voyage.cup_at().y > voyage.sea.height_at(foot_x, voyage.ms) { exposed_ms += 20 }
    _ = voyage.advance(20)
  }

  expect voyage.release()?.circle.radius == (exposed_ms * 80).isqrt() and voyage.ms < 68_000
}

// The player takes a crest when Float is under some mark. The lowest marks wait for a rescue each
// time, and the highest build the tallest rafts.
test "however it's sailed, a snail that's afloat has a chance at a bubble every six seconds" (
  seed: u16,
) {
  tenths = each(10, 12, 20, 100)
  expect longest_wait(launch(seed), voyage => float_in_tenths(voyage) < tenths) < 6000
}

fn is_in_trough(voyage: Voyage) -> Bool { voyage.sea.swell_at(foot_x, voyage.ms) < -0.5 }

// The most air that the foot holds during the next whole crest after `from_ms`, if the snail is
// kept at one depth. The first raft can bear the snail at any time of day.
fn air_from_crest(seed: u16, from_ms: Int, depth: F64) -> Int {
  var voyage = launch(seed), air = 0
  voyage.ms = from_ms
  while not is_in_trough(voyage) { voyage.ms += 20 }
  voyage.hold()
  for is_low in [true, false] {
    while is_in_trough(voyage) == is_low {
      voyage.pose.depth = depth
      _ = voyage.advance(20)
      air = max(air, voyage.foot.air)
    }
  }

  air
}

test "every crest makes a bubble at any depth, but a lower raft catches less from it" (seed: u16) {
  for from_ms in 0..172_000 by 4000 {
    depths = [0.0, 100.0, 200.0, 400.0, 800.0, 1600.0, 5000.0]
    caught = depths.map(depth => air_from_crest(seed, from_ms, depth))
    (most, least) = (caught[0], caught[depths.size - 1])
    expect caught == caught.sorted().reversed()
    expect 3 * least_air <= least <= most / 2
  }
}
