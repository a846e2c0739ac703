// The sea, in cross section.
import browser
import ../rules/point { Point }
import ../rules/voyage { Voyage }
import ./brush { Pen, at, fade, fill_circle, scatter, stroke }
import ./camera { Camera }
import ./colors { rgb, white }
import ./frame { Frame }

const sample_spacing = 40.0

// The surface across the whole view, from the same waves that the rules use.
pub fn surface_of(voyage: Voyage, camera: Camera) -> List<Point> {
  count = (camera.width() / sample_spacing).to_int_clamped(0, 2000) + 2
  List.filled_by(count, index => {
    x = camera.left + F64(index) * sample_spacing
    at(x, voyage.sea.height_at(x, voyage.ms))
  })
}

// Distant water shows in the troughs. It stays low, so that a lifted foot is seen against the sky.
pub fn paint_far_water(pen: Pen, frame: Frame) {
  (camera, palette) = (frame.camera, frame.palette)
  haze = palette.horizon.mixed(palette.zenith, 0.4)
  for layer in 0..4 {
    nearness = F64(layer)
    line = List.filled_by(81, index => {
      x = camera.left + camera.width() * F64(index) / 80.0
      phase = (x + frame.ms * 0.16 * nearness) / (130.0 + 90.0 * nearness) + nearness * 2.0
      at(
        x,
        90.0
          - 38.0 * nearness * (nearness + 1.0)
          + 12.0 * nearness * (phase.sin() + (phase * 0.43).sin()),
      )
    })

    trace_below(pen, line, camera)
    pen.fill_style = haze.mixed(palette.shallows, 0.25 + 0.14 * nearness).css()
    pen.fill()
  }
}

pub fn paint_depths(pen: Pen, frame: Frame, surface: [Point]) {
  (camera, palette) = (frame.camera, frame.palette)
  trace_below(pen, surface, camera)
  pen.fill_style = fade(pen, 300.0, palette.shallows.css(), camera.bottom, palette.deeps.css())
  pen.fill()

  pen.save()
  pen.clip()
  paint_sunbeams(pen, frame)
  paint_plankton(pen, frame)
  pen.restore()
}

fn paint_sunbeams(pen: Pen, frame: Frame) {
  (camera, palette) = (frame.camera, frame.palette)
  daylight = (1.0 - 0.8 * palette.stars) * (1.0 - 0.8 * palette.rain)
  pen.fill_style =
    fade(pen, 300.0, white.css(opacity: 0.08 * daylight), -1700.0, white.css(opacity: 0.0))
  for index in 0..12 {
    x = camera.wrapped(scatter(index, 8), -frame.travel * 0.3, margin: 1200.0)
    width = 130.0 + 90.0 * (frame.ms / 1300.0 + F64(index) * 2.0).sin()
    pen.begin_path()
    pen.move_to(x - width * 0.5, 900)
    pen.line_to(x + width * 0.5, 900)
    pen.line_to(x - 700.0 + width * 1.8, -1700)
    pen.line_to(x - 700.0 - width * 1.8, -1700)
    pen.fill()
  }
}

// The specks slide by at the snail's speed, and they glow at night.
fn paint_plankton(pen: Pen, frame: Frame) {
  (camera, night) = (frame.camera, frame.palette.stars)
  color = white.mixed(rgb(0x6dffe0), night)
  for index in 0..90 {
    nearness = 0.3 + scatter(index, 9)
    pulse = (frame.ms / 700.0 + F64(index)).sin()
    x = camera.wrapped(scatter(index, 10), -frame.travel * nearness)
    y = 300.0 - scatter(index, 11) * 3600.0 + 25.0 * pulse
    opacity = 0.22 * nearness + night * (0.35 + 0.3 * pulse)
    fill_circle(pen, at(x, y), (9.0 + 4.0 * night) * nearness, color.css(opacity: opacity))
  }
}

// A wash over whatever is under water, and the bright line of the surface itself.
pub fn paint_surface(pen: Pen, frame: Frame, surface: [Point]) {
  shallows = frame.palette.shallows
  trace_below(pen, surface, frame.camera)
  pen.fill_style = fade(pen, 200.0, shallows.css(opacity: 0.3), -1400.0, shallows.css(opacity: 0.0))
  pen.fill()

  trace_line(pen, surface.map(point => point - at(0.0, 35.0)))
  stroke(pen, 70.0, white.css(opacity: 0.08))
  trace_line(pen, surface)
  stroke(pen, 12.0, shallows.mixed(white, 0.75).css())
}

fn trace_line(pen: Pen, line: [Point]) {
  pen.begin_path()
  for point in line { pen.line_to(point.x, point.y) }
}

fn trace_below(pen: Pen, line: [Point], camera: Camera) {
  trace_line(pen, line)
  pen.line_to(camera.right, camera.bottom)
  pen.line_to(camera.left, camera.bottom)
}
