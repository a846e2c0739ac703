// Which part of the world is on the screen.
import ../rules/circle { Circle }

// `scale` is pixels for each unit. The other fields are the edges of the view, in the world.
pub data Camera { scale: F64, left: F64, right: F64, top: F64, bottom: F64 }

// The shares of the view that are astern of the snail and above the sea. More of it is ahead, to
// show the waves that are coming.
const astern = 0.43
const above = 0.53

const least_width = 3900.0
const least_height = 4500.0
const usual_width = 7000.0

// The size that the view has to be. It grows gently to keep a large raft in sight.
pub data Framing { width: F64 = least_width, height: F64 = least_height }

pub fn Framing.follow(edit self, circles: [Circle], ms: Int) {
  side = circles.map(circle => circle.x.abs() + circle.radius).max() else 0
  top = circles.map(circle => circle.y + circle.radius).max() else 0
  share = F64(ms) / 1500.0
  @width += (max(F64(side + 200) / astern, least_width) - @width) * share
  @height += (max(F64(top + 900) / above, least_height) - @height) * share
}

// `depth` is the snail's. The camera doesn't bob with the waves, but it follows a snail that sinks.
pub fn Framing.camera(self, window_width: F64, window_height: F64, depth: F64) -> Camera {
  scale = min(window_width / @width, window_height / @height)
  (across, up) = (window_width / scale, window_height / scale)
  top = above * up - 0.55 * max(depth - 300.0, 0.0)
  Camera { scale, left: -astern * across, right: (1.0 - astern) * across, top, bottom: top - up }
}

pub fn Camera.width(self) -> F64 { @right - @left }
pub fn Camera.height(self) -> F64 { @top - @bottom }

// Where scenery is that begins `share` of the way across the view and has slid ahead by `slide`.
// What goes `margin` past one side comes back in at the other. The slide is counted in views, so
// that scenery stays in its place while the view grows.
pub fn Camera.wrapped(self, share: F64, slide: F64, margin: F64 = 100.0) -> F64 {
  @left - margin + (share + slide / usual_width).floor_mod(1.0) * (@width() + 2.0 * margin)
}

test "the view grows until it holds a tall, wide raft" {
  circles = [Circle { x: -2200, y: 0, radius: 300 }, Circle { x: 0, y: 2600, radius: 300 }]
  var framing = Framing {}
  expect framing.camera(780.0, 900.0, 0.0).scale == 0.2
  for _ in 0..80 { framing.follow(circles, 100) }
  expect framing.camera(390.0, 800.0, 0.0).left < -2500.0
  expect framing.camera(1280.0, 720.0, 0.0).top > 3500.0
}
