import test_tabs
import ../helpers { pass_frames, seed, set_sail }
import ../rules/sea { Sea }
import ./picture { Escort, Picture }

test "bubbles that are set adrift fall astern, and are gone in four seconds" {
  var voyage = Voyage(Sea { seed: 7 }), wake = Wake()

  // The first bubble is all that holds the fourth.
  var raft = copy voyage.raft
  wake.add_loss(raft.pop(0), voyage)
  expect wake.bursts.map(burst => burst.radius) == [190.0]
  expect wake.drifters.map(drifter => drifter.radius) == [215.0]

  for _ in 0..39 {
    before = wake.drifters[0].center.x
    _ = voyage.advance(100)
    wake.advance(voyage, 100)
    expect wake.drifters[0].center.x < before
  }

  _ = voyage.advance(100)
  wake.advance(voyage, 100)
  expect wake.drifters.is_empty() and wake.bursts.is_empty()
}

// The test keeps a wake of its own, to know where to look.
test "each bubble that's set adrift is seen where it hung, and then going astern" with test_tabs {
  set_time_limit(3m)
  var escort = Escort(), wake = Wake(), adrift = List<Bubble>()
  while adrift.is_empty() {
    adrift = pass_frame(edit escort, edit wake).flat_map(loss => loss.adrift)
  }

  // They have gone 15 units astern by the end of that frame.
  first = escort.look()
  hung = adrift.map(bubble => (first.in_world(center_of(bubble.circle)), F64(bubble.circle.radius)))
  expect hung.size == 6 and wake.drifters.size == 6
  for (center, radius) in hung { expect first.shows_bubble(center - at(15.0, 0.0), radius) }

  // They leave the window one by one, over two and a half seconds.
  for in_sight in [6, 6, 4, 2, 1] {
    for _ in 0..5 { _ = pass_frame(edit escort, edit wake) }
    picture = escort.look()
    drifters = wake.drifters[..6].filter(one => one.center.x - one.radius > picture.camera.left)
    expect drifters.size == in_sight
    for drifter in drifters { expect picture.shows_bubble(drifter.center, drifter.radius) }
    for (center, radius) in hung { expect not picture.shows_bubble(center, radius) }
  }
}

test "a new bubble rolls from the foot to its ring, and the others stay put" with test_tabs {
  tab = set_sail(frames_a_second: 10)
  var voyage = Voyage(Sea { seed })
  tab.key_down("space")
  voyage.hold()
  pass_frames(edit voyage, 15)
  tab.key_up("space")
  mouth = voyage.cup_from_grip()
  circle = (voyage.release() else panic("the foot has air")).circle

  // A frame later, it has 23% of the way still to go.
  pass_frames(edit voyage, 1)
  picture = Picture(tab, voyage)
  (berth, radius) = (center_of(circle), F64(circle.radius))
  expect picture.shows_bubble(picture.in_world(berth.toward(mouth, 0.233)), radius)
  expect not picture.shows_bubble(picture.in_world(berth), radius)
  for other in voyage.raft.circles()[..5] {
    expect picture.shows_bubble(picture.in_world(center_of(other)), F64(other.radius))
  }
}

// The first voyage's one new bubble pops high over the raft, where the second has only sky.
test "a new voyage doesn't show a pop from the one before" with test_tabs {
  set_time_limit(2m)
  tab = set_sail(frames_a_second: 10)
  var voyage = Voyage(Sea { seed })
  tab.key_down("space")
  voyage.hold()
  pass_frames(edit voyage, 15)
  tab.key_up("space")
  circle = (voyage.release() else panic("the foot has air")).circle
  while voyage.raft.bubbles.size == 6 { pass_frames(edit voyage, 1) }
  burst = remnant_of(circle, voyage)
  drop = burst.center + at(burst.radius, 0.0)
  expect Picture(tab, voyage).color_in_world(drop).b > 235

  tab.click("Pause")
  tab.click("Start over")
  var next = Voyage(Sea { seed })
  pass_frames(edit next, voyage.ms / 100)
  expect Picture(tab, next).color_in_world(drop).b < 200
}

fn pass_frame(edit escort: Escort, edit wake: Wake) -> List<Loss> {
  losses = escort.pass_frame()
  for loss in losses { wake.add_loss(loss, escort.voyage) }
  wake.advance(escort.voyage, 100)
  losses
}
