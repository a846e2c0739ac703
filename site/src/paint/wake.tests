import test_tabs
import ../rules/sea { Sea }
import ./picture { Escort, Picture }

test "bubbles that are set adrift fall astern, and are gone in four seconds" {
  var voyage = Voyage(Sea { seed: 7 }), wake = Wake()

  // The first bubble is all that holds the fourth.
  var raft = copy voyage.raft
  wake.add_loss(raft.pop(0), voyage)
  expect wake.bursts.map(burst => burst.radius) == [190.0]
  expect wake.drifters.map(drifter => drifter.radius) == [215.0]

  for _ in 0..39 {
    before = wake.drifters[0].center.x
    _ = voyage.advance(100)
    wake.advance(voyage, 100)
    expect wake.drifters[0].center.x < before
  }

  _ = voyage.advance(100)
  wake.advance(voyage, 100)
  expect wake.drifters.is_empty() and wake.bursts.is_empty()
}

// The test keeps a wake of its own, to know where to look.
test "each bubble that's set adrift is seen where it hung, and then going astern" with test_tabs {
  set_time_limit(3m)
  var escort = Escort(), wake = Wake(), adrift = List<Bubble>()
  while adrift.is_empty() {
    adrift = pass_frame(edit escort, edit wake).flat_map(loss => loss.adrift)
  }

  // They have gone 15 units astern by the end of that frame.
  first = escort.look()
  hung = adrift.map(bubble => (first.in_world(center_of(bubble.circle)), F64(bubble.circle.radius)))
  expect hung.size == 6 and wake.drifters.size == 6
  for (center, radius) in hung { expect shows_bubble(first, center - at(15.0, 0.0), radius) }

  // They leave the window one by one, over two and a half seconds.
  for in_sight in [6, 6, 4, 2, 1] {
    for _ in 0..5 { _ = pass_frame(edit escort, edit wake) }
    picture = escort.look()
    drifters = wake.drifters[..6].filter(one => one.center.x - one.radius > picture.camera().left)
    expect drifters.size == in_sight
    for drifter in drifters { expect shows_bubble(picture, drifter.center, drifter.radius) }
    for (center, radius) in hung { expect not shows_bubble(picture, center, radius) }
  }
}

fn pass_frame(edit escort: Escort, edit wake: Wake) -> List<Loss> {
  losses = escort.pass_frame()
  for loss in losses { wake.add_loss(loss, escort.voyage) }
  wake.advance(escort.voyage, 100)
  losses
}

// A bubble shows if most of its rim is paler than what's just outside it. The raft and other
// drifters may cross the rest. `center` is in the world's frame.
fn shows_bubble(picture: Picture, center: Point, radius: F64) -> Bool {
  directions = List.filled_by(12, hour => at(1.0, 0.0).turned(F64(hour) * tau / 12.0))
  pale = directions.count(outward => {
    rim = picture.color_in_world(center + outward * (radius - 6.0))
    rim.r > picture.color_in_world(center + outward * (radius + 12.0)).r + 10
  })

  pale > 6
}
