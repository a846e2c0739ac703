// Paints one frame, from the back to the front.
import browser
import ../rules/point { center_of }
import ../rules/voyage { Voyage }
import ../rules/weather { weather_at }
import ./brush { Pen }
import ./bubbles
import ./camera { Camera, camera_for }
import ./frame { Frame }
import ./sky
import ./snail
import ./water

// More pixels than this cost time, and hardly show.
const sharpest_ratio = 2.0

pub fn paint(canvas: HTMLCanvasElement, pen: Pen, voyage: Voyage) {
  (width, height) = (F64(canvas.client_width), F64(canvas.client_height))
  if width == 0.0 or height == 0.0 { return }
  frame = Frame(voyage, camera_for(voyage, width, height))
  look_through(canvas, pen, frame.camera)
  surface = water.surface_of(voyage, frame.camera)

  sky.paint_sky(pen, frame)
  water.paint_far_water(pen, frame)
  sky.paint_wind(pen, frame, weather_at(voyage.ms).wind)
  sky.paint_rain(pen, frame)
  water.paint_depths(pen, frame, surface)
  paint_snail_and_raft(pen, voyage)
  snail.paint_foot(pen, voyage)
  water.paint_surface(pen, frame, surface)
  snail.paint_cup(pen, voyage)
}

fn paint_snail_and_raft(pen: Pen, voyage: Voyage) {
  grip = voyage.pose.grip_at(voyage.sea, voyage.ms)
  pen.save()
  pen.translate(grip.x, grip.y)
  pen.rotate(voyage.pose.tilt)
  circles = voyage.raft.circles()
  for circle in circles {
    bubbles.paint_bubble(pen, center_of(circle), F64(circle.radius))
  }

  snail.paint_body(pen, F64(voyage.ms))
  bubbles.paint_joins(pen, circles)
  pen.restore()
}

// Gives the canvas the screen's resolution, and has the pen draw in the world's units, with y up.
fn look_through(canvas: HTMLCanvasElement, pen: Pen, camera: Camera) {
  scale = camera.scale * min(window.device_pixel_ratio, sharpest_ratio)
  width = (camera.width() * scale).round().to_int_clamped(1, 16_000)
  height = (camera.height() * scale).round().to_int_clamped(1, 16_000)
  if canvas.width != width { canvas.width = width }
  if canvas.height != height { canvas.height = height }
  pen.set_transform(scale, 0, 0, -scale, -camera.left * scale, camera.top * scale)
  pen.line_cap = :round
  pen.line_join = :round
}
