// These read the canvas's pixels back.
import test_tabs { BrowserTab, TestColor, css, wait }
import ../escort { Escort }
import ../helpers { is_gold, raft_size, set_sail }
import ../rules/point { Point, center_of }
import ../rules/pose { foot_x }
import ../rules/raft { Bubble }
import ./picture { Picture }

with test_tabs

// The window is 780 by 900, which is 5 units to a pixel until the view has to make room.
fn color_of(tab: BrowserTab, place: Point) -> TestColor {
  tab.color_at(css("canvas"), 335.4 + place.x / 5.0, 477.0 - place.y / 5.0)
}

fn is_white(color: TestColor) -> Bool { min(color.r, min(color.g, color.b)) > 175 }
fn is_coral(color: TestColor) -> Bool { color.r > color.g + 35 }

// This seals a copy, so that the page goes on showing the air in the foot.
fn bubble_if_sealed(take voyage: Voyage) -> Bubble {
  voyage.release() else panic("the foot has air")
}

test "the sky is above, and the deep sea below" {
  tab = set_sail()
  wait(100ms)
  (sky, deep) = (tab.color_at(css("canvas"), 5.0, 380.0), tab.color_at(css("canvas"), 5.0, 895.0))
  expect sky.r > 180 and deep.r < 40 and deep.b > deep.r
}

test "the pocket is drawn in the foot, at the size of the bubble that it makes" {
  var escort = Escort()
  escort.hold()
  tab = escort.look_at(1500).tab

  mouth = escort.voyage.cup_at()
  radius = F64(bubble_if_sealed(escort.voyage).circle.radius)
  expect radius > 200.0

  // No rim of the raft crosses the pocket's edge in these directions.
  for direction in [Point { x: 0.8, y: -0.6 }, Point { x: -0.6, y: -0.8 }, Point { y: -1.0 }] {
    expect is_gold(color_of(tab, mouth + direction * (radius - 12.0)))
    expect not is_gold(color_of(tab, mouth + direction * (radius + 12.0)))
  }
}

test "a ring shows where the bubble will stick, and it's then drawn there at its full size" {
  var escort = Escort()
  escort.hold()
  tab = escort.look_at(1500).tab

  // The ring tints the sky, which is otherwise the same all along that height.
  bubble = bubble_if_sealed(escort.voyage)
  berth = middle_of(bubble, escort.voyage)
  expect color_of(tab, berth).g > color_of(tab, berth - Point { x: 500.0 }).g + 8

  _ = escort.release()
  top = middle_of(bubble, escort.look_at(1900).voyage) + Point { y: F64(bubble.circle.radius) }
  expect is_white(color_of(tab, top - Point { y: 8.0 }))
  expect not is_white(color_of(tab, top + Point { y: 12.0 }))
}

test "the water is gold just where it would lift the foot" {
  var escort = Escort()
  Picture { tab, voyage, .. } = escort.look_at(200)
  crest = Point { x: 1800.0, y: voyage.sea.height_at(1800.0, voyage.ms) }
  trough = Point { x: -1500.0, y: voyage.sea.height_at(-1500.0, voyage.ms) }
  expect voyage.clearance_at(crest.x) > 0.0 and is_gold(color_of(tab, crest))
  expect voyage.clearance_at(trough.x) < 0.0 and not is_gold(color_of(tab, trough))
}

test "a snail that's afloat but low sees gold in the noon calm, and fills its foot above it" {
  set_time_limit(2m)
  var escort = Escort(sailor: :scripted(:holding([(41_000, 42_000), (47_000, 48_000)])), sea: 2)
  escort.sail_until(61_000)
  while not escort.voyage.is_gold_at(foot_x) { _ = escort.pass_frame() }
  low = escort.look()
  crest = Point { x: foot_x + 300.0, y: low.voyage.sea.height_at(foot_x + 300.0, low.voyage.ms) }
  expect low.voyage.pose.depth > 800.0 and is_gold(low.color_in_world(crest))

  escort.hold()
  while escort.voyage.is_gold_at(foot_x + 200.0) { _ = escort.pass_frame() }
  picture = escort.look()
  (voyage, mouth) = (picture.voyage, picture.voyage.cup_at())
  expect mouth.y > voyage.sea.height_at(foot_x, voyage.ms)

  radius = F64(bubble_if_sealed(escort.voyage).circle.radius)
  expect is_gold(picture.color_in_world(mouth + Point { y: radius - 12.0 }))
  expect not is_gold(picture.color_in_world(mouth + Point { y: radius + 12.0 }))
  _ = escort.release()
  expect raft_size(picture.tab) == 4 and voyage.ms < 68_000
}

test "no water is gold once the snail is too deep for any crest" {
  set_time_limit(2m)
  var escort = Escort()
  expect shows_gold_water(escort.look_at(46_000)) and escort.voyage.is_sinking()
  picture = escort.look_at(52_700)
  voyage = picture.voyage

  // One of the trade wind's highest crests is in sight.
  expect any hundreds in -16..22 { voyage.sea.height_at(F64(hundreds * 100), voyage.ms) > 500.0 }
  expect voyage.ending() is none and not shows_gold_water(picture)
}

fn shows_gold_water(picture: Picture) -> Bool {
  voyage = picture.voyage
  List.filled_by(38, index => F64(index * 100 - 1600)).any(x => {
    is_gold(picture.color_in_world(Point { x, y: voyage.sea.height_at(x, voyage.ms) }))
  })
}

test "a sinking snail is drawn as far under the surface as it has gone" {
  set_time_limit(2m)
  var escort = Escort()
  for ms in [45_200, 49_200, 52_700] {
    picture = escort.look_at(ms)
    voyage = picture.voyage
    expect voyage.is_sinking()

    // The snail's eye is nearly black, and its head is violet all around that.
    grip = Point { y: voyage.sea.height_at(0.0, voyage.ms) - voyage.pose.depth }
    eye = grip + Point { x: 320.0, y: -505.0 }.turned(voyage.pose.tilt)
    expect picture.color_in_world(eye).b < 120
    for up in [-60.0, 70.0] { expect picture.color_in_world(eye + Point { y: up }).b > 180 }
  }

  expect escort.voyage.pose.depth > 1600.0
}

test "the foot glows while it's catching air, and not while it's cupped under water" {
  var escort = Escort()
  escort.hold()
  tab = escort.look_at(300).tab
  mouth = color_of(tab, escort.voyage.cup_at())
  expect not escort.voyage.is_foot_exposed() and mouth.b > mouth.r

  // The pocket now covers the mouth. Beyond it, the glow shows by taking blue from the sky.
  voyage = escort.look_at(1500).voyage
  near = voyage.cup_at() + Point { x: F64(voyage.foot.pocket_radius()) + 70.0 }
  expect voyage.is_foot_exposed()
  expect color_of(tab, near).b < color_of(tab, near + Point { x: 300.0 }).b - 15
}

test "a bubble turns red before it pops, and then isn't drawn" {
  set_time_limit(2m)
  var escort = Escort()
  warned = escort.look_at(35_000)
  (sound, thin) = (warned.voyage.raft.bubbles[1], warned.voyage.raft.bubbles[4])
  expect warned.voyage.ms_left(thin) < 3000
  expect is_coral(warned.color_in_world(middle_of(thin, warned.voyage)))
  expect not is_coral(warned.color_in_world(middle_of(sound, warned.voyage)))

  // It leaves a ring of white drops where its rim was.
  while escort.voyage.raft.bubbles.size == 5 { _ = escort.pass_frame() }
  popped = escort.look()
  expect is_white(popped.color_in_world(middle_of(thin, popped.voyage) + Point { x: 200.0 }))
  later = escort.look_at(popped.voyage.ms + 700)
  expect not is_coral(later.color_in_world(middle_of(thin, later.voyage)))
}

fn middle_of(bubble: Bubble, voyage: Voyage) -> Point {
  voyage.grip_at() + center_of(bubble.circle).turned(voyage.pose.tilt)
}
