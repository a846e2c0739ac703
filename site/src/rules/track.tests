import ./pilot { should_seal }
import ./sailors { sail_and_note }

fn track_of(steps: [(Int, Int)]) -> (Track, List<Fix>) {
  var track = Track(), fixes: List<Fix> = [Fix { ms: 0, meters: 0 }]
  for at, (ms, meters) in steps {
    fixes.push(Fix { ms: fixes[at].ms + ms, meters: fixes[at].meters + meters })
    track.add(fixes[at + 1])
  }

  (track, fixes)
}

test "a steady speed is one leg, and the distance stops at its end" {
  (track, _) = track_of(List.filled(9000, (20, 3)))
  expect track.corners == [Fix { ms: 0, meters: 0 }, Fix { ms: 180_000, meters: 27_000 }]
  expect [0, 10, 180_000, 200_000].map(ms => meters_at(track.corners, ms))
    == [0.0, 1.5, 27_000.0, 27_000.0]
}

test "a sudden stop gets a corner" {
  (track, _) = track_of(List.filled(50, (20, 40)) + List.filled(50, (20, 0)))
  expect track.corners[1..] == [Fix { ms: 1000, meters: 2000 }, Fix { ms: 2000, meters: 2000 }]
}

test "however the speed changes, the legs are near every fix and end on the last" (
  steps: List<(u8, u8)>,
  slowness: u8,
) {
  (track, fixes) =
    track_of(steps.map(((ms, meters)) => (1 + Int(ms), meters / (1 + Int(slowness)))))
  expect track.corners.last() == fixes.last()
  for fix in fixes {
    expect meters_at(track.corners, fix.ms).is_near(F64(fix.meters), 4.001)
  }
}

// Frames of 20 ms are single steps, so this sees every moment at which the speed changes.
test "a voyage's track is within five meters of it after every step" {
  (voyage, sailed) = sail_and_note(each(8, 24, 42), [20], should_seal)

  expect voyage.track.corners.size < 150
  for (ms, meters) in sailed {
    expect meters_at(voyage.track.corners, ms).is_near(meters, 5.0)
  }
}
