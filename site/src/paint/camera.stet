// Which part of the world is on the screen.
import page { Rect }
import ../rules/circle { Circle }
import ../rules/foot { most_air, radius_of }
import ../rules/point { center_of }
import ../rules/pose { least_clearance }
import ../rules/sea { highest_swell }
import ../rules/voyage { Voyage }
import ../rules/weather { weather_at }

// `scale` is pixels for each unit. The other fields are the edges of the view, in the world.
pub data Camera { scale: F64, left: F64, right: F64, top: F64, bottom: F64 }

// The shares of the view that are astern of the snail and above the sea. More of it is ahead, to
// show the waves that are coming.
const astern = 0.43
const above = 0.53

const least_width = 3900.0
const least_height = 4500.0
const usual_width = 7000.0

// The room that's left between a panel and the raft, which also covers the view's lag.
const leeway = 80.0

// How far from its grip the snail reaches, with its shell, its head or a full foot.
const snail_reach = 1000.0

// How far the snail, its raft and the ring go each way from the grip, as the raft rocks.
data Reach {
  astern: F64 = snail_reach,
  ahead: F64 = snail_reach,
  up: F64 = 0.0,
  down: F64 = snail_reach,
}

// The size that the view has to be. It grows gently to keep a large raft in sight, and `reach` is
// what no panel may cover.
pub data Framing { width: F64 = least_width, height: F64 = least_height, reach: Reach = Reach {} }

pub fn Framing.follow(edit self, voyage: Voyage, ms: Int) {
  @grow_around(voyage.raft.circles(), ms)
  wanted = reach_of(voyage)
  @reach = Reach {
    astern: eased(@reach.astern, wanted.astern, ms),
    ahead: eased(@reach.ahead, wanted.ahead, ms),
    up: eased(@reach.up, wanted.up, ms),
    down: eased(@reach.down, wanted.down, ms),
  }
}

fn Framing.grow_around(edit self, circles: [Circle], ms: Int) {
  side = circles.map(circle => circle.x.abs() + circle.radius).max() else 0
  top = circles.map(circle => circle.y + circle.radius).max() else 0
  share = F64(ms) / 1500.0
  @width += (max(F64(side + 200) / astern, least_width) - @width) * share
  @height += (max(F64(top + 900) / above, least_height) - @height) * share
}

// The view makes room quickly, and takes it back slowly.
fn eased(reach: F64, wanted: F64, ms: Int) -> F64 {
  lag_ms = if wanted > reach { 150.0 } else { 3000.0 }
  wanted + (reach - wanted) * (-F64(ms) / lag_ms).exp()
}

// This allows for about as far as the weather will rock the raft, so that the view keeps still.
fn reach_of(voyage: Voyage) -> Reach {
  var circles = voyage.raft.circles(), reach = Reach {}
  if voyage.next_berth() is some(ring) { circles.push(ring) }
  (lean, rocking) = (voyage.trim.lean, weather_at(voyage.ms).swell / 1000.0)
  for tilt in [voyage.pose.tilt, lean - rocking, lean, lean + rocking] {
    for circle in circles {
      (center, radius) = (center_of(circle).turned(tilt), F64(circle.radius))
      reach.astern = max(reach.astern, radius - center.x)
      reach.ahead = max(reach.ahead, radius + center.x)
      reach.up = max(reach.up, radius + center.y)
      reach.down = max(reach.down, radius - center.y)
    }
  }

  reach
}

// The camera doesn't bob with the waves, but it follows a snail that sinks. `stage` is the part of
// the window that no panel covers. The view slides to keep the snail and its raft on that, from the
// highest crest to the lowest trough, and only shrinks if they wouldn't fit.
pub fn Framing.camera(self, voyage: Voyage, window: Rect, stage: Rect) -> Camera {
  (depth, crest) = (voyage.pose.depth, highest_swell * weather_at(voyage.ms).swell)
  foot_up = max(voyage.pose.clearance(crest), least_clearance(1.0)) + F64(radius_of(most_air))
  (first, last) = (-@reach.astern - leeway, @reach.ahead + leeway)
  highest = crest + max(@reach.up - depth, foot_up) + leeway
  lowest = -crest - depth - @reach.down - leeway

  scale = min(
    min(window.width / @width, window.height / @height),
    min(stage.width / (last - first), stage.height / (highest - lowest)),
  )

  (across, up) = (window.width / scale, window.height / scale)
  left = min(max(-astern * across, last - (stage.x + stage.width) / scale), first - stage.x / scale)
  usual_top = above * up - 0.55 * max(depth - 300.0, 0.0)
  top = min(max(usual_top, highest + stage.y / scale), lowest + (stage.y + stage.height) / scale)
  Camera { scale, left, right: left + across, top, bottom: top - up }
}

pub fn Camera.width(self) -> F64 { @right - @left }
pub fn Camera.height(self) -> F64 { @top - @bottom }

// Where scenery is that begins `share` of the way across the view and has slid ahead by `slide`.
// What goes `margin` past one side comes back in at the other. The slide is counted in views, so
// that scenery stays in its place while the view grows.
pub fn Camera.wrapped(self, share: F64, slide: F64, margin: F64 = 100.0) -> F64 {
  @left - margin + (share + slide / usual_width).floor_mod(1.0) * (@width() + 2.0 * margin)
}
