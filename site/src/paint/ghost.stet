// The rival, or the arrow that points to it. Both are painted before anything of the player's.
import browser
import math { pi, tau }
import page { Rect }
import ../rules/circle { Circle }
import ../rules/point { Point, center_of }
import ../rules/rival { Rival }
import ./brush { Pen, at, fill_circle, glow, stroke }
import ./camera { Camera }
import ./colors { mint, rgb }
import ./snail

const ink = rgb(0x2c5a5e)

// No rival that was really sailed reaches further than this from its grip.
const widest = 6000.0

// How far the arrow's middle is from the edge, in pixels.
const arrow_inset = 24.0

// `angle` is the way that it points, from straight ahead.
pub data Arrow { place: Point, angle: F64 }

// There's none while the rival's grip is in sight. It's at the foot of the stage, where neither a
// panel nor the player's raft hides it.
pub fn arrow_to(rival: Rival, camera: Camera, stage: Rect) -> Arrow? {
  (grip, inset) = (rival.grip_at(), arrow_inset / camera.scale)

  // In a short, wide window the stage has no panels above it. They fill the side astern.
  left = camera.left + if stage.y <= 0.0 { stage.x / camera.scale } else { 0.0 }
  bottom = camera.top - (stage.y + stage.height) / camera.scale
  place = at(min(max(grip.x, left + inset), camera.right - inset), bottom + inset)
  if grip.x < left { return Arrow { place, angle: pi } }
  if grip.x > camera.right { return Arrow { place, angle: 0.0 } }
  if grip.y < camera.bottom { Arrow { place, angle: -pi / 2.0 } } else { none }
}

pub fn paint_arrow(pen: Pen, arrow: Arrow, camera: Camera) {
  pen.begin_path()
  for corner in [at(12.0, 0.0), at(-10.0, 14.0), at(-4.0, 0.0), at(-10.0, -14.0)] {
    point = arrow.place + corner.turned(arrow.angle) * (1.0 / camera.scale)
    pen.line_to(point.x, point.y)
  }

  pen.close_path()
  pen.fill_style = mint.css()
  pen.fill()
  stroke(pen, 1.5 / camera.scale, ink.css())
}

// `holes` are the player's bubbles and ring, in the world's frame. They're clear, and would look
// like the rival's if it showed through them.
pub fn paint_rival(pen: Pen, rival: Rival, camera: Camera, holes: [(Point, F64)]) {
  grip = rival.grip_at()
  is_near = camera.left - widest < grip.x < camera.right + widest
  if not is_near or grip.y < camera.bottom - widest { return }

  pen.save()
  clip_out(pen, camera, holes)
  pen.translate(grip.x, grip.y)
  pen.rotate(rival.pose.tilt)

  // This still shows when the rival is level, and so right behind the player.
  glow(pen, at(0.0, -420.0), 900.0, mint, 0.6)
  for circle in rival.raft() { paint_hatched_bubble(pen, circle) }
  pen.global_alpha = 0.6
  snail.paint_body(pen, F64(rival.ms), pallor: 0.85)
  pen.restore()
}

fn clip_out(pen: Pen, camera: Camera, holes: [(Point, F64)]) {
  pen.begin_path()
  pen.rect(camera.left, camera.bottom, camera.width(), camera.height())
  for (center, radius) in holes {
    pen.move_to(center.x + radius, center.y)
    pen.arc(center.x, center.y, radius, 0, tau)
  }

  pen.clip(:evenodd)
}

// It has none of the shine, the white rim or the beads of the player's bubbles.
fn paint_hatched_bubble(pen: Pen, circle: Circle) {
  (center, radius) = (center_of(circle), F64(circle.radius) - 6.0)
  fill_circle(pen, center, radius, mint.css(opacity: 0.4))
  for share in [-0.6, -0.2, 0.2, 0.6] {
    along = (1.0 - share * share).sqrt()
    from = center + at(-along, share).turned(pi / 4.0) * radius
    to = center + at(along, share).turned(pi / 4.0) * radius
    pen.move_to(from.x, from.y)
    pen.line_to(to.x, to.y)
  }

  stroke(pen, 9.0, ink.css(opacity: 0.5))
}
