fn launch(seed: u16 = 7) -> Voyage { Voyage(Sea { seed }) }

fn wait_for_foot(edit voyage: Voyage, is_exposed: Bool) {
  while voyage.is_foot_exposed() != is_exposed { _ = voyage.advance(10) }
}

test "a snail that's left alone loses its bubbles, and sinks" {
  var voyage = launch()
  losses = voyage.advance(voyage_ms)
  expect voyage.ending() == :sank and 45_000 < voyage.ms < 70_000

  // The first to go is the large one that stands in the sun, though a wetter one is larger.
  expect losses[0].popped.circle.radius == 200
  expect voyage.raft.bubbles.size + losses.sum(loss => 1 + loss.adrift.size) == 5
}

test "a bubble holds as much air as the foot was seen to catch" (seed: u16) {
  var voyage = launch(seed), exposed_ms = 0
  voyage.hold()
  wait_for_foot(edit voyage, true)
  while voyage.cup_at().y > voyage.sea.height_at(foot_x, voyage.ms) {
    _ = voyage.advance(10)
    exposed_ms += 10
  }

  promised = voyage.next_berth()
  bubble = voyage.release() else panic("the first wave makes a bubble")
  expect bubble.circle.radius == (min(exposed_ms, 1500) * 80).isqrt()
  expect bubble.circle == promised
}

test "letting go in a trough makes nothing" {
  var voyage = launch()
  voyage.hold()
  _ = voyage.advance(200)
  expect voyage.next_berth() is none and voyage.release() is none
  expect voyage.raft.bubbles.size == 5
}

test "a bubble rolls astern on a wave's face, and ahead on its back" {
  var early = launch()
  early.hold()
  wait_for_foot(edit early, true)
  var late = copy early
  _ = early.advance(300)
  wait_for_foot(edit late, false)
  _ = late.advance(200)
  expect early.release() is some(bubble) and bubble.circle.x < 0
  expect late.release() is some(bubble) and bubble.circle.x > 0
}

test "a sinking snail can be saved by the next waves" {
  var voyage = launch()
  while not voyage.is_sinking() { _ = voyage.advance(100) }
  for _ in 0..2 {
    voyage.hold()
    wait_for_foot(edit voyage, true)
    wait_for_foot(edit voyage, false)
    _ = voyage.release()
  }

  expect voyage.ending() is none and not voyage.is_sinking()
}

test "nothing changes once the voyage is over" {
  var voyage = launch()
  _ = voyage.advance(voyage_ms)
  over = copy voyage
  voyage.hold()
  expect voyage.advance(5000).is_empty() and voyage.release() is none
  expect voyage == over
}

test "a faster screen sails the same distance" {
  var slow = launch(), fast = launch()
  for _ in 0..600 { _ = slow.advance(50) }
  for _ in 0..7500 { _ = fast.advance(4) }
  expect slow.meters.is_near(fast.meters, 2.0)
}
