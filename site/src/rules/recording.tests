import ./sailors { Script, are_same_bubbles }

test "a snail that's left alone is recorded losing three bubbles, and stops where it's lost" {
  recording = Recording(Script.idle.sail())
  expect [0, 30_000, 40_000, 43_000, 50_000, 90_000].map(ms => recording.raft_at(ms).size)
    == [5, 5, 4, 3, 2, 2]
  expect recording.end().meters == 2423 and recording.end().ms / 100 == 531
  expect recording.meters_at(90_000) == 2423.0
}

test "a bubble that's sealed where one has just popped has a stay of its own" {
  circle = Circle { x: 0, y: 300, radius: 100 }
  log = [(0, 1), (500, 0), (500, 1), (900, 0)].map(((ms, size)) => {
    Entry { ms, meters: 0.0, change: :launched, circles: List.filled(size, circle) }
  })

  expect stays_in(log)
    == [Stay { circle, sealed_ms: 0, lost_ms: 500 }, Stay { circle, sealed_ms: 500, lost_ms: 900 }]
}

// The frames are uneven, from 4 to 100 ms. The player takes some of each wave's air, and may give
// up and sink. The test looks after each step, which is also between frames.
test "a recording has its voyage's bubbles and distance at every moment, at any frame rate" (
  seed: u16,
  frames: (u8, u8, u8),
  greed: u8,
  effort: u8,
) {
  set_time_limit(2m)
  frames_ms = [frames.0, frames.1, frames.2].map(length => 4 + Int(length) % 97)
  var voyage = Voyage(Sea { seed }), moments = List<(Int, F64, List<Circle>)>(), frame = 0
  while voyage.ending() is none {
    if voyage.ms < 180_000 - 700 * Int(effort) { voyage.hold() }
    frame_end = voyage.ms + frames_ms[frame % 3]
    while voyage.ms < frame_end and voyage.ending() is none {
      moments.push((voyage.ms, voyage.meters, voyage.raft.circles()))
      _ = voyage.advance(min(frame_end - voyage.ms, 20))
    }

    is_spilling = voyage.foot.air >= 100 and not voyage.is_foot_exposed()
    if voyage.foot.air >= 100 + 5 * Int(greed) or is_spilling { _ = voyage.release() }
    frame += 1
  }

  recording = Recording(voyage)
  for (ms, meters, circles) in moments {
    expect are_same_bubbles(recording.raft_at(ms), circles)
    expect recording.meters_at(ms).is_near(meters, 5.0)
  }

  expect recording.end().ms == voyage.ms and F64(recording.end().meters) == voyage.meters.floor()
}
