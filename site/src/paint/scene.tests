// These read the canvas's pixels back.
import test_tabs { BrowserTab, TestColor, css, wait }
import ../helpers { is_gold, pass_frames, raft_size, seed, set_sail, shrink }
import ../rules/point { Point, center_of }
import ../rules/pose { foot_x }
import ../rules/raft { Bubble }
import ../rules/sea { Sea }
import ./picture { Picture }

with test_tabs

// The window is 780 by 900, which is 5 units to a pixel until the view has to make room.
fn color_of(tab: BrowserTab, place: Point) -> TestColor {
  tab.color_at(css("canvas"), 335.4 + place.x / 5.0, 477.0 - place.y / 5.0)
}

fn is_white(color: TestColor) -> Bool { min(color.r, min(color.g, color.b)) > 175 }
fn is_coral(color: TestColor) -> Bool { color.r > color.g + 35 }

test "the sky is above, and the deep sea below" {
  tab = set_sail()
  wait(100ms)
  (sky, deep) = (tab.color_at(css("canvas"), 5.0, 380.0), tab.color_at(css("canvas"), 5.0, 895.0))
  expect sky.r > 180 and deep.r < 40 and deep.b > deep.r
}

test "the pocket is drawn in the foot, at the size of the bubble that it makes" {
  tab = set_sail(frames_a_second: 10)
  var voyage = Voyage(Sea { seed })
  tab.key_down("space")
  voyage.hold()
  pass_frames(edit voyage, 15)

  mouth = voyage.cup_at()
  radius = F64((voyage.release() else panic("the foot has air")).circle.radius)
  expect radius > 200.0

  // No rim of the raft crosses the pocket's edge in these directions.
  for direction in [Point { x: 0.8, y: -0.6 }, Point { x: -0.6, y: -0.8 }, Point { y: -1.0 }] {
    expect is_gold(color_of(tab, mouth + direction * (radius - 12.0)))
    expect not is_gold(color_of(tab, mouth + direction * (radius + 12.0)))
  }
}

test "a ring shows where the bubble will stick, and it's then drawn there at its full size" {
  tab = set_sail(frames_a_second: 10)
  var voyage = Voyage(Sea { seed })
  tab.key_down("space")
  voyage.hold()
  pass_frames(edit voyage, 15)

  // The ring tints the sky, which is otherwise the same all along that height.
  bubble = voyage.release() else panic("the foot has air")
  berth = middle_of(bubble, voyage)
  expect color_of(tab, berth).g > color_of(tab, berth - Point { x: 500.0 }).g + 8

  tab.key_up("space")
  pass_frames(edit voyage, 4)
  top = middle_of(bubble, voyage) + Point { y: F64(bubble.circle.radius) }
  expect is_white(color_of(tab, top - Point { y: 8.0 }))
  expect not is_white(color_of(tab, top + Point { y: 12.0 }))
}

test "the water is gold just where it would lift the foot" {
  tab = set_sail(frames_a_second: 10)
  var voyage = Voyage(Sea { seed })
  pass_frames(edit voyage, 2)
  crest = Point { x: 1800.0, y: voyage.sea.height_at(1800.0, voyage.ms) }
  trough = Point { x: -1500.0, y: voyage.sea.height_at(-1500.0, voyage.ms) }
  expect voyage.clearance_at(crest.x) > 0.0 and is_gold(color_of(tab, crest))
  expect voyage.clearance_at(trough.x) < 0.0 and not is_gold(color_of(tab, trough))
}

test "a snail that's afloat but low sees gold in the noon calm, and fills its foot above it" {
  set_time_limit(2m)
  tab = set_sail(frames_a_second: 10, sea: 2)
  var voyage = Voyage(Sea { seed: 2 })
  shrink(tab)
  for frames in [410, 50] {
    pass_frames(edit voyage, frames)
    tab.key_down("space")
    voyage.hold()
    pass_frames(edit voyage, 10)
    tab.key_up("space")
    _ = voyage.release()
  }

  pass_frames(edit voyage, 130)
  tab.resize(780, 900)
  while not voyage.is_gold_at(foot_x) { pass_frames(edit voyage, 1) }
  crest = Point { x: foot_x + 300.0, y: voyage.sea.height_at(foot_x + 300.0, voyage.ms) }
  expect voyage.pose.depth > 800.0 and is_gold(Picture(tab, voyage).color_in_world(crest))

  tab.key_down("space")
  voyage.hold()
  while voyage.is_gold_at(foot_x + 200.0) { pass_frames(edit voyage, 1) }
  (picture, mouth) = (Picture(tab, voyage), voyage.cup_at())
  expect mouth.y > voyage.sea.height_at(foot_x, voyage.ms)

  radius = F64((voyage.release() else panic("the foot has air")).circle.radius)
  expect is_gold(picture.color_in_world(mouth + Point { y: radius - 12.0 }))
  expect not is_gold(picture.color_in_world(mouth + Point { y: radius + 12.0 }))
  tab.key_up("space")
  expect raft_size(tab) == 4 and voyage.ms < 68_000
}

test "no water is gold once the snail is too deep for any crest" {
  set_time_limit(2m)
  tab = set_sail(frames_a_second: 10)
  var voyage = Voyage(Sea { seed })
  pass_frames(edit voyage, 460)
  expect voyage.is_sinking() and shows_gold_water(tab, voyage)
  pass_frames(edit voyage, 67)

  // One of the trade wind's highest crests is in sight.
  expect any hundreds in -16..22 { voyage.sea.height_at(F64(hundreds * 100), voyage.ms) > 500.0 }
  expect voyage.ending() is none and not shows_gold_water(tab, voyage)
}

fn shows_gold_water(tab: BrowserTab, voyage: Voyage) -> Bool {
  picture = Picture(tab, voyage)
  List.filled_by(38, index => F64(index * 100 - 1600)).any(x => {
    is_gold(picture.color_in_world(Point { x, y: voyage.sea.height_at(x, voyage.ms) }))
  })
}

test "a sinking snail is drawn as far under the surface as it has gone" {
  set_time_limit(2m)
  tab = set_sail(frames_a_second: 10)
  var voyage = Voyage(Sea { seed })
  shrink(tab)
  pass_frames(edit voyage, 450)
  tab.resize(780, 900)
  for frames in [2, 40, 35] {
    pass_frames(edit voyage, frames)
    expect voyage.is_sinking()

    // The snail's eye is nearly black, and its head is violet all around that.
    grip = Point { y: voyage.sea.height_at(0.0, voyage.ms) - voyage.pose.depth }
    eye = grip + Point { x: 320.0, y: -505.0 }.turned(voyage.pose.tilt)
    picture = Picture(tab, voyage)
    expect picture.color_in_world(eye).b < 120
    for up in [-60.0, 70.0] { expect picture.color_in_world(eye + Point { y: up }).b > 180 }
  }

  expect voyage.pose.depth > 1600.0
}

test "the foot glows while it's catching air, and not while it's cupped under water" {
  tab = set_sail(frames_a_second: 10)
  var voyage = Voyage(Sea { seed })
  tab.key_down("space")
  voyage.hold()
  pass_frames(edit voyage, 3)
  mouth = color_of(tab, voyage.cup_at())
  expect not voyage.is_foot_exposed() and mouth.b > mouth.r

  // The pocket now covers the mouth. Beyond it, the glow shows by taking blue from the sky.
  pass_frames(edit voyage, 12)
  near = voyage.cup_at() + Point { x: F64(voyage.foot.pocket_radius()) + 70.0 }
  expect voyage.is_foot_exposed()
  expect color_of(tab, near).b < color_of(tab, near + Point { x: 300.0 }).b - 15
}

test "a bubble turns red before it pops, and then isn't drawn" {
  set_time_limit(2m)
  tab = set_sail(frames_a_second: 10)
  var voyage = Voyage(Sea { seed })
  pass_frames(edit voyage, 350)
  (sound, thin) = (voyage.raft.bubbles[1], voyage.raft.bubbles[4])
  expect voyage.ms_left(thin) < 3000
  expect is_coral(Picture(tab, voyage).color_in_world(middle_of(thin, voyage)))
  expect not is_coral(Picture(tab, voyage).color_in_world(middle_of(sound, voyage)))

  // It leaves a ring of white drops where its rim was.
  while voyage.raft.bubbles.size == 5 { pass_frames(edit voyage, 1) }
  expect is_white(Picture(tab, voyage).color_in_world(middle_of(thin, voyage) + Point { x: 200.0 }))
  pass_frames(edit voyage, 7)
  expect not is_coral(Picture(tab, voyage).color_in_world(middle_of(thin, voyage)))
}

fn middle_of(bubble: Bubble, voyage: Voyage) -> Point {
  voyage.grip_at() + center_of(bubble.circle).turned(voyage.pose.tilt)
}
