// Small strokes that the whole picture shares.
import browser
import math { tau }
import ../rules/point { Point }
import ./colors { Color }

pub type Pen = CanvasRenderingContext2D

pub fn trace_circle(pen: Pen, center: Point, radius: F64) {
  pen.begin_path()
  pen.arc(center.x, center.y, radius, 0, tau)
}

pub fn fill_circle(pen: Pen, center: Point, radius: F64, color: Str) {
  trace_circle(pen, center, radius)
  pen.fill_style = color
  pen.fill()
}

pub fn fill_oval(pen: Pen, center: Point, across: F64, up: F64, angle: F64, color: Str) {
  pen.begin_path()
  pen.ellipse(center.x, center.y, across, up, angle, 0, tau)
  pen.fill_style = color
  pen.fill()
}

pub fn stroke(pen: Pen, width: F64, color: Str) {
  pen.line_width = width
  pen.stroke_style = color
  pen.stroke()
}

pub fn trace_curve(pen: Pen, from: Point, bend: Point, to: Point) {
  pen.begin_path()
  pen.move_to(from.x, from.y)
  pen.quadratic_curve_to(bend.x, bend.y, to.x, to.y)
}

pub fn glow(pen: Pen, center: Point, radius: F64, color: Color, opacity: F64) {
  light = pen.create_radial_gradient(center.x, center.y, 0, center.x, center.y, radius)
  light.add_color_stop(0, color.css(opacity: opacity))
  light.add_color_stop(0.4, color.css(opacity: opacity * 0.35))
  light.add_color_stop(1, color.css(opacity: 0.0))
  trace_circle(pen, center, radius)
  pen.fill_style = light
  pen.fill()
}

pub fn fade(pen: Pen, top: F64, top_color: Str, bottom: F64, bottom_color: Str) -> CanvasGradient {
  gradient = pen.create_linear_gradient(0, top, 0, bottom)
  gradient.add_color_stop(0, top_color)
  gradient.add_color_stop(1, bottom_color)
  gradient
}

pub fn at(x: F64, y: F64) -> Point { Point { x, y } }

// A number from 0 to 1 that looks random, but is the same in every frame. It places the scenery.
pub fn scatter(index: Int, trait_number: Int) -> F64 {
  ((F64(index) * 127.1 + F64(trait_number) * 311.7).sin() * 43758.5453).floor_mod(1.0)
}
