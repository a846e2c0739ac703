// Paints one frame, from the back to the front.
import browser
import page { Rect }
import ../rules/lookout { Outlook, outlook_for }
import ../rules/point { Point, center_of }
import ../rules/rival { Rival }
import ../rules/voyage { Voyage }
import ../rules/weather { weather_at }
import ./brush { Pen }
import ./bubbles
import ./camera { Camera, Framing }
import ./creatures
import ./frame { Frame }
import ./ghost
import ./guides
import ./sky
import ./snail
import ./wake { Wake }
import ./water

// More pixels than this cost time, and hardly show.
const sharpest_ratio = 2.0

// `stage` is the part of the canvas that no panel covers, if there are any panels.
pub fn paint(
  canvas: HTMLCanvasElement,
  pen: Pen,
  voyage: Voyage,
  rival: Rival?,
  wake: Wake,
  framing: Framing,
  stage: Rect?,
) {
  whole = Rect {
    x: 0.0,
    y: 0.0,
    width: F64(canvas.client_width),
    height: F64(canvas.client_height),
  }

  if whole.width == 0.0 or whole.height == 0.0 { return }
  frame = Frame(voyage, framing.camera(voyage, whole, stage else whole))
  look_through(canvas, pen, frame.camera)
  surface = water.surface_of(voyage, frame.camera)

  sky.paint_sky(pen, frame)
  water.paint_far_water(pen, frame)
  sky.paint_wind(pen, frame, weather_at(voyage.ms).wind)
  sky.paint_rain(pen, frame)
  water.paint_depths(pen, frame, surface)
  creatures.paint_creatures(pen, frame, voyage)
  if rival is some(shown) {
    ghost.paint_rival(pen, shown, frame.camera, see_through_parts(voyage, wake))
    if ghost.arrow_to(shown, frame.camera, stage else whole) is some(arrow) {
      ghost.paint_arrow(pen, arrow, frame.camera)
    }
  }

  wake.paint(pen, voyage.ms)
  in_raft_frame(pen, voyage, () => paint_snail_and_raft(pen, voyage, wake))
  snail.paint_foot(pen, voyage)
  water.paint_surface(pen, frame, surface)

  // These go over the water, which would dull them.
  guides.paint_crests(pen, voyage, surface)
  in_raft_frame(pen, voyage, () => guides.paint_berth(pen, voyage))
  snail.paint_cup(pen, voyage)

  // The foot's air often lies over the raft, so the raft's marks go over it. Only the pocket's edge
  // covers any red, which keeps it gold in front of a thin bubble.
  outlook = outlook_for(voyage)
  in_raft_frame(pen, voyage, () => guides.paint_reddening(pen, voyage, outlook))
  if voyage.foot.air > 0 {
    snail.paint_pocket_edge(pen, voyage)
    in_raft_frame(pen, voyage, () => paint_backlit_rims(pen, voyage, wake))
  }

  in_raft_frame(pen, voyage, () => paint_marks(pen, voyage, wake, outlook))
}

// The middle and the radius of each bubble and of the ring, in the world's frame.
fn see_through_parts(voyage: Voyage, wake: Wake) -> List<(Point, F64)> {
  var parts = voyage.raft.bubbles.map(it => (wake.place_of(it, voyage.ms), it.circle.radius))
  if voyage.next_berth() is some(ring) { parts.push((center_of(ring), ring.radius)) }
  placement = voyage.placement()
  parts.map(((center, radius)) => (placement.in_world(center), F64(radius)))
}

fn in_raft_frame(pen: Pen, voyage: Voyage, paint_part: fn()) {
  grip = voyage.grip_at()
  pen.save()
  pen.translate(grip.x, grip.y)
  pen.rotate(voyage.pose.tilt)
  paint_part()
  pen.restore()
}

fn paint_snail_and_raft(pen: Pen, voyage: Voyage, wake: Wake) {
  snail.paint_body(pen, F64(voyage.ms))
  for bubble in voyage.raft.bubbles {
    bubbles.paint_bubble(pen, wake.place_of(bubble, voyage.ms), F64(bubble.circle.radius))
  }
}

fn paint_backlit_rims(pen: Pen, voyage: Voyage, wake: Wake) {
  (mouth, reach) = (voyage.cup_from_grip(), snail.air_reach(voyage))
  for bubble in voyage.raft.bubbles {
    center = wake.place_of(bubble, voyage.ms)
    bubbles.paint_backlit_rim(pen, center, F64(bubble.circle.radius), mouth, reach)
  }
}

fn paint_marks(pen: Pen, voyage: Voyage, wake: Wake, outlook: Outlook) {
  guides.paint_warnings(pen, voyage, outlook)
  settled = voyage.raft.bubbles.filter(bubble => not wake.is_rolling(bubble, voyage.ms))
  bubbles.paint_joins(pen, settled.map(bubble => bubble.circle))
}

// Gives the canvas the screen's resolution, and has the pen draw in the world's units, with y up.
fn look_through(canvas: HTMLCanvasElement, pen: Pen, camera: Camera) {
  ratio = min(window.device_pixel_ratio, sharpest_ratio)
  scale = camera.scale * ratio
  width = (F64(canvas.client_width) * ratio).round().to_int_clamped(1, 16_000)
  height = (F64(canvas.client_height) * ratio).round().to_int_clamped(1, 16_000)
  if canvas.width != width { canvas.width = width }
  if canvas.height != height { canvas.height = height }
  pen.set_transform(scale, 0, 0, -scale, -camera.left * scale, camera.top * scale)
  pen.line_cap = :round
  pen.line_join = :round
}
