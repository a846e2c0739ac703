// What the tests that read the canvas's pixels share.
import math { tau }
import page { Rect }
import test_tabs { BoundingBox, BrowserTab, TestColor, css }
import ../rules/circle { Circle }
import ../rules/point { Point, center_of }
import ../rules/voyage { Voyage }
import ./brush { at }
import ./camera { Camera, Framing }

// The frame that the page has just painted. Its places are in the raft's frame, unless a name says
// not.
pub data Picture { tab: BrowserTab, voyage: Voyage, camera: Camera }

pub fn Picture.new(tab: BrowserTab, voyage: Voyage, framing: Framing) -> Picture {
  camera = framing.camera(voyage, rect_of(tab, "canvas"), rect_of(tab, ".stage"))
  Picture { tab, voyage, camera }
}

pub fn rect_of(tab: BrowserTab, selector: Str) -> Rect {
  BoundingBox { x, y, width, height } = tab.bounding_box(css(selector))
  Rect { x, y, width, height }
}

pub fn Picture.in_world(self, place: Point) -> Point {
  @voyage.grip_at() + place.turned(@voyage.pose.tilt)
}

pub fn Picture.color(self, place: Point) -> TestColor { @color_in_world(@in_world(place)) }

pub fn Picture.color_in_world(self, place: Point) -> TestColor {
  (left, top) = (place.x - @camera.left, @camera.top - place.y)
  @tab.color_at(css("canvas"), left * @camera.scale, top * @camera.scale)
}

// A rim shows if the color changes sharply across it.
pub fn Picture.shows_rim(self, circle: Circle, angle: F64) -> Bool {
  greens = [-12.0, -4.0, 4.0, 12.0].map(out => Int(@color(on_rim(circle, angle, out)).g))
  (greens.max() else 0) - (greens.min() else 0) > 80
}

// A bubble shows if most of its rim is paler than what's just outside it. Other things may cross
// the rest. `center` is in the world's frame.
pub fn Picture.shows_bubble(self, center: Point, radius: F64) -> Bool {
  directions = List.filled_by(12, hour => at(1.0, 0.0).turned(F64(hour) * tau / 12.0))
  pale = directions.count(outward => {
    rim = @color_in_world(center + outward * (radius - 6.0))
    rim.r > @color_in_world(center + outward * (radius + 12.0)).r + 10
  })

  pale > 6
}

pub fn Picture.shows_bead(self, place: Point) -> Bool {
  color = @color(place)
  color.b > 200 and color.g < 150
}

// Red over gold is orange, and red over the sea is dull. Gold itself passes for neither.
pub fn Picture.shows_red(self, place: Point) -> Bool {
  color = @color(place)
  (redness, yellowness) = (Int(color.r) - color.g, Int(color.g) - color.b)
  redness > 55 or redness > 25 and yellowness < 15
}

pub fn on_rim(circle: Circle, angle: F64, out: F64 = 0.0) -> Point {
  center_of(circle) + at(F64(circle.radius) + out, 0.0).turned(angle)
}

pub fn bead_between(one: Circle, other: Circle) -> Point {
  center_of(one).toward(center_of(other), F64(one.radius) / F64(one.radius + other.radius))
}

pub fn beads_of(bodies: [Circle]) -> List<Point> {
  var beads = List<Point>()
  for index, body in bodies {
    for other in bodies[..index] {
      if body.touches(other) { beads.push(bead_between(body, other)) }
    }
  }

  beads
}
