// The sky, and the weather in it.
import browser
import math { pi, tau }
import ./brush { Pen, at, fade, fill_circle, glow, scatter, stroke }
import ./colors { Color, rgb, white }
import ./frame { Frame }

pub fn paint_sky(pen: Pen, frame: Frame) {
  (camera, palette) = (frame.camera, frame.palette)
  pen.fill_style = fade(pen, camera.top, palette.zenith.css(), 0.0, palette.horizon.css())
  pen.fill_rect(camera.left, camera.bottom, camera.width(), camera.height())
  if palette.stars > 0.0 { paint_stars(pen, frame) }

  // The sun rises again as the voyage ends.
  paint_orb(pen, frame, (frame.ms + 7000.0) / 158_000.0, rgb(0xfff3cf), 2000.0)
  paint_orb(pen, frame, (frame.ms - 146_000.0) / 70_000.0, rgb(0xdfe8ff), 800.0)
  paint_orb(pen, frame, (frame.ms - 173_000.0) / 158_000.0, rgb(0xfff3cf), 2000.0)
  for index in 0..7 { paint_cloud(pen, frame, index) }
}

fn paint_stars(pen: Pen, frame: Frame) {
  camera = frame.camera
  for index in 0..110 {
    twinkle = 0.65 + 0.35 * (frame.ms / 500.0 + F64(index)).sin()
    height = scatter(index, 2)
    place = at(camera.left + scatter(index, 1) * camera.width(), height * camera.top)
    opacity = frame.palette.stars * twinkle * height.sqrt()
    fill_circle(pen, place, 4.0 + 6.0 * scatter(index, 3).powi(3), white.css(opacity: opacity))
  }
}

// The sun or the moon, which rises ahead when `passage` is 0 and sets astern when it's 1.
fn paint_orb(pen: Pen, frame: Frame, passage: F64, color: Color, halo: F64) {
  if not (-0.05 < passage < 1.05) { return }
  camera = frame.camera
  x = camera.right - camera.width() * (0.14 + 0.74 * passage)
  place = at(x, 0.74 * camera.top * (passage * pi).sin() + 120.0)
  clearness = (1.0 - frame.palette.rain) * min((passage + 0.05) * 20.0, 1.0)
  glow(pen, place, halo, color, 0.6 * clearness)
  fill_circle(pen, place, 170.0, color.css(opacity: clearness))
}

fn paint_cloud(pen: Pen, frame: Frame, index: Int) {
  (camera, palette) = (frame.camera, frame.palette)
  nearness = F64(index) / 6.0
  size = (110.0 + 150.0 * nearness) * (1.0 + 0.9 * palette.rain)
  slide = frame.travel * (0.02 + 0.05 * nearness)
  x = camera.wrapped(F64(index) * 0.618, -slide, margin: 1600.0)
  y = camera.top * (0.22 + 0.5 * nearness)

  // A row of puffs, tallest in the middle, that fades toward a flat base.
  pen.begin_path()
  for puff in -3..=3 {
    radius = size * (1.15 - 0.24 * F64(puff.abs())) * (0.75 + 0.5 * scatter(index, puff))
    center = x + F64(puff) * size * 0.72
    pen.move_to(center + radius, y)
    pen.ellipse(center, y, radius * 1.15, radius, 0, 0, pi)
  }

  cloud = palette.cloud
  pen.fill_style = fade(pen, y + size, cloud.css(opacity: 0.8), y, cloud.css(opacity: 0.12))
  pen.fill()
}

// Streaks that blow from astern, more of them in a stronger wind.
pub fn paint_wind(pen: Pen, frame: Frame, wind: F64) {
  camera = frame.camera
  for index in 0..14 {
    strength = (wind * 7.0 - F64(index)).clamp(0.0, 1.0)
    if strength == 0.0 { break }
    x = camera.wrapped(scatter(index, 4), frame.ms * (1.2 + 0.2 * F64(index)), margin: 900.0)
    y = 650.0 + scatter(index, 5) * 1000.0
    pen.begin_path()
    for step in 0..=8 {
      along = x + F64(step) * 80.0
      pen.line_to(along, y + 35.0 * (along / 2200.0 * tau).sin())
    }

    stroke(pen, 7.0, white.css(opacity: 0.2 * strength))
  }
}

pub fn paint_rain(pen: Pen, frame: Frame) {
  camera = frame.camera
  if frame.palette.rain == 0.0 { return }
  pen.begin_path()
  for index in 0..130 {
    fallen = (scatter(index, 6) * 9000.0 + frame.ms * 4.5).floor_mod(camera.top + 900.0)
    x = camera.wrapped(scatter(index, 7), fallen * 0.45)
    pen.move_to(x, camera.top - fallen)
    pen.line_to(x - 70.0, camera.top - fallen + 140.0)
  }

  stroke(pen, 6.0, white.css(opacity: 0.3 * frame.palette.rain))
}
