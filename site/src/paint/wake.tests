import test_tabs
import ../escort { Escort }
import ../rules/sea { Sea }

test "bubbles that are set adrift fall astern, and are gone in four seconds" {
  var voyage = Voyage(Sea { seed: 7 }), wake = Wake()

  // The first bubble is all that holds the fourth.
  var raft = copy voyage.raft
  wake.add_loss(raft.pop(0), voyage)
  expect wake.bursts.map(burst => burst.radius) == [190.0]
  expect wake.drifters.map(drifter => drifter.radius) == [215.0]

  for _ in 0..39 {
    before = wake.drifters[0].center.x
    _ = voyage.advance(100)
    wake.advance(voyage, 100)
    expect wake.drifters[0].center.x < before
  }

  _ = voyage.advance(100)
  wake.advance(voyage, 100)
  expect wake.drifters.is_empty() and wake.bursts.is_empty()
}

// The escort's wake says where to look.
test "each bubble that's set adrift is seen where it hung, and then going astern" with test_tabs {
  set_time_limit(3m)
  var escort = Escort(sailor: :pilot), adrift = List<Bubble>()
  while adrift.is_empty() { adrift = escort.pass_frame().flat_map(loss => loss.adrift) }

  // They have gone 15 units astern by the end of that frame.
  first = escort.look()
  hung = adrift.map(bubble => (first.in_world(center_of(bubble.circle)), F64(bubble.circle.radius)))
  expect hung.size == 6 and escort.wake.drifters.size == 6
  for (center, radius) in hung { expect first.shows_bubble(center - at(15.0, 0.0), radius) }

  // They leave the window one by one, over two and a half seconds.
  for in_sight in [6, 6, 4, 2, 1] {
    picture = escort.look_at(escort.voyage.ms + 500)
    drifters =
      escort.wake.drifters[..6].filter(one => one.center.x - one.radius > picture.camera.left)
    expect drifters.size == in_sight
    for drifter in drifters { expect picture.shows_bubble(drifter.center, drifter.radius) }
    for (center, radius) in hung { expect not picture.shows_bubble(center, radius) }
  }
}

test "a new bubble rolls from the foot to its ring, and the others stay put" with test_tabs {
  var escort = Escort()
  escort.hold()
  escort.sail_until(1500)
  mouth = escort.voyage.cup_from_grip()
  circle = (escort.release() else panic("the foot has air")).circle

  // A frame later, it has 23% of the way still to go.
  picture = escort.look_at(1600)
  (berth, radius) = (center_of(circle), F64(circle.radius))
  expect picture.shows_bubble(picture.in_world(berth.toward(mouth, 0.233)), radius)
  expect not picture.shows_bubble(picture.in_world(berth), radius)
  for other in escort.voyage.raft.circles()[..5] {
    expect picture.shows_bubble(picture.in_world(center_of(other)), F64(other.radius))
  }
}

// The first voyage's one new bubble pops high over the raft, where the second has only sky.
test "a new voyage doesn't show a pop from the one before" with test_tabs {
  set_time_limit(2m)
  var escort = Escort()
  escort.hold()
  escort.sail_until(1500)
  circle = (escort.release() else panic("the foot has air")).circle
  while escort.voyage.raft.bubbles.size == 6 { _ = escort.pass_frame() }
  burst = remnant_of(circle, escort.voyage)
  drop = burst.center + at(burst.radius, 0.0)
  picture = escort.look()
  expect picture.color_in_world(drop).b > 235

  picture.tab.click("Pause")
  picture.tab.click("Start over")
  var next = Escort.beside([picture.tab])
  expect next.look_at(escort.voyage.ms).color_in_world(drop).b < 200
}
