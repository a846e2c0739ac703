// These read the canvas's pixels back, to see what shows through the air in the foot.
import test_tabs { BrowserTab, TestColor, css }
import ../helpers { is_gold, pass_frames, raft_size, set_sail }
import ../rules/circle { Circle }
import ../rules/point { center_of }
import ../rules/sea { Sea }
import ./camera { Framing }

with test_tabs

// A frame in a window of 780 by 900. Its places are in the raft's frame.
data Picture { tab: BrowserTab, voyage: Voyage, framing: Framing = Framing {} }

fn Picture.color(self, place: Point) -> TestColor {
  camera = @framing.camera(780.0, 900.0, @voyage.pose.depth)
  world = @voyage.grip_at() + place.turned(@voyage.pose.tilt)
  (left, top) = (world.x - camera.left, camera.top - world.y)
  @tab.color_at(css("canvas"), left * camera.scale, top * camera.scale)
}

fn Picture.mouth(self) -> Point {
  (@voyage.cup_at() - @voyage.grip_at()).turned(-@voyage.pose.tilt)
}

// A rim shows if the color changes sharply across it.
fn Picture.shows_rim(self, circle: Circle, angle: F64) -> Bool {
  greens = [-12.0, -4.0, 4.0, 12.0].map(out => Int(@color(on_rim(circle, angle, out)).g))
  (greens.max() else 0) - (greens.min() else 0) > 80
}

fn Picture.shows_bead(self, place: Point) -> Bool {
  color = @color(place)
  color.b > 200 and color.g < 150
}

// Gold has a little more red than green too, but not this much.
fn Picture.shows_red(self, place: Point) -> Bool {
  color = @color(place)
  Int(color.r) - color.g > 55
}

fn on_rim(circle: Circle, angle: F64, out: F64 = 0.0) -> Point {
  center_of(circle) + at(F64(circle.radius) + out, 0.0).turned(angle)
}

fn bead_between(one: Circle, other: Circle) -> Point {
  center_of(one).toward(center_of(other), F64(one.radius) / F64(one.radius + other.radius))
}

test "two bubbles, their bead and the upper one's red show through a pocket that lies over them" {
  set_time_limit(2m)
  tab = set_sail(frames_a_second: 10, sea: 42)
  var voyage = Voyage(Sea { seed: 42 })
  pass_frames(edit voyage, 320)
  tab.key_down("space")
  voyage.hold()
  pass_frames(edit voyage, 15)

  picture = Picture { tab, voyage }
  (lower, upper) = (voyage.raft.bubbles[1].circle, voyage.raft.bubbles[4].circle)
  (bead, red) = (bead_between(lower, upper), on_rim(upper, -0.8, out: -100.0))
  (mouth, pocket) = (picture.mouth(), voyage.foot.pocket_radius())
  for place in [on_rim(lower, 0.0), on_rim(upper, -0.5), bead, red] {
    expect (place - mouth).length() < F64(pocket) - 40.0
  }

  expect picture.shows_rim(lower, 0.0) and picture.shows_rim(upper, -0.5)
  expect picture.shows_bead(bead) and picture.shows_red(red)
  expect is_gold(picture.color(mouth + at(150.0, -80.0)))

  // The first dash of the gold ring starts straight ahead of its center.
  ring = voyage.next_berth() else panic("the foot has air")
  expect ring.radius == pocket and is_gold(picture.color(on_rim(ring, 18.0 / F64(ring.radius))))
  tab.key_up("space")
  expect voyage.release()?.circle == ring and raft_size(tab) == 6
}
