// The bubbles, and the mucus that joins them.
import browser
import math { pi }
import ../rules/circle { Circle, grip }
import ../rules/point { Point, center_of }
import ./brush { Pen, at, fill_oval, stroke, trace_circle }
import ./colors { rgb, white }

pub fn paint_bubble(pen: Pen, center: Point, radius: F64) {
  film = pen.create_radial_gradient(
    center.x - radius * 0.15,
    center.y + radius * 0.2,
    radius * 0.2,
    center.x,
    center.y,
    radius,
  )
  film.add_color_stop(0, "rgb(255 255 255 / 0.14)")
  film.add_color_stop(0.7, "rgb(214 226 255 / 0.3)")
  film.add_color_stop(1, "rgb(240 228 255 / 0.75)")
  trace_circle(pen, center, radius - 4.0)
  pen.fill_style = film
  pen.fill()
  stroke(pen, 8.0, white.css(opacity: 0.9))

  // A thin film splits the light.
  paint_sheen(pen, center, radius, 1.5 * pi, "rgb(255 150 225 / 0.55)")
  paint_sheen(pen, center, radius, 1.85 * pi, "rgb(130 255 235 / 0.55)")
  fill_oval(
    pen,
    center + at(-0.38, 0.52) * radius,
    0.22 * radius,
    0.11 * radius,
    0.62,
    white.css(opacity: 0.9),
  )
}

fn paint_sheen(pen: Pen, center: Point, radius: F64, from: F64, color: Str) {
  pen.begin_path()
  pen.arc(center.x, center.y, radius * 0.82, from, from + 0.33 * pi)
  stroke(pen, radius * 0.09, color)
}

// A white rim is lost against gold, so this paints it again with a dark line around it. The two
// fade out just beyond the light's reach.
pub fn paint_backlit_rim(pen: Pen, center: Point, radius: F64, light: Point, reach: F64) {
  faded = reach + 120.0
  if (center - light).length() > radius + faded { return }
  for (offset, width, color) in [(6.0, 14.0, rgb(0x38167d)), (-4.0, 8.0, white)] {
    ink = pen.create_radial_gradient(light.x, light.y, reach, light.x, light.y, faded)
    ink.add_color_stop(0, color.css())
    ink.add_color_stop(1, color.css(opacity: 0.0))
    trace_circle(pen, center, radius + offset)
    pen.line_width = width
    pen.stroke_style = ink
    pen.stroke()
  }
}

// A bead of mucus marks each join, so that a player can trace what holds what.
pub fn paint_joins(pen: Pen, circles: [Circle]) {
  bodies = [grip] + circles
  for index, body in bodies {
    for other in bodies[..index] {
      if body.touches(other) { paint_join(pen, body, other) }
    }
  }
}

fn paint_join(pen: Pen, one: Circle, other: Circle) {
  // A bead where there's no join would show a player a way to the snail that isn't there.
  proved require one.touches(other)

  between = center_of(other) - center_of(one)
  place = center_of(one) + between * (F64(one.radius) / F64(one.radius + other.radius))
  angle = between.y.atan2(between.x)
  fill_oval(pen, place, 27.0, 46.0, angle, "#f3e9ff")
  fill_oval(pen, place, 15.0, 30.0, angle, "#9a6fe0")
}
