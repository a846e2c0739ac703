// The snail, which hangs upside down from its grip, and the foot that it reaches up with.
import browser
import math { pi, tau }
import ../rules/circle { grip }
import ../rules/point { Point }
import ../rules/voyage { Voyage }
import ./brush { Pen, at, fill_circle, fill_oval, glow, stroke, trace_circle, trace_curve }
import ./colors { gold, rgb, white }

const flesh = rgb(0x9a6fe0)
const dark_flesh = rgb(0x5c35a8)
const pale_flesh = rgb(0xd9c2ff)

// The pen is at the grip, and turned with the raft. `pallor` is from 0 to 1, and is for a rival.
pub fn paint_body(pen: Pen, ms: F64, pallor: F64 = 0.0) {
  paint_trunk(pen, pallor)
  paint_grip(pen, pallor)
  paint_head(pen, ms, pallor)

  // The shell swings a little, like any weight that's hung in moving water.
  pen.save()
  pen.translate(-20, -330)
  pen.rotate(0.05 * (ms / 430.0).sin())
  pen.translate(-170, -330)
  paint_shell(pen, pallor)
  pen.restore()
}

fn paint_trunk(pen: Pen, pallor: F64) {
  pen.begin_path()
  pen.move_to(-215, -40)
  pen.bezier_curve_to(-190, -200, -170, -280, -260, -420)
  pen.line_to(-20, -700)
  pen.quadratic_curve_to(100, -580, 280, -580)
  pen.line_to(300, -375)
  pen.bezier_curve_to(150, -340, 190, -200, 215, -40)
  pen.fill_style = flesh.paled(pallor).css()
  pen.fill()
}

fn paint_grip(pen: Pen, pallor: F64) {
  radius = F64(grip.radius)
  skin = pen.create_linear_gradient(0, radius, 0, -radius)
  skin.add_color_stop(0, pale_flesh.paled(pallor).css())
  skin.add_color_stop(0.6, flesh.paled(pallor).css())
  trace_circle(pen, Point {}, radius)
  pen.fill_style = skin
  pen.fill()
  for rib in 0..=8 {
    outward = at(1.0, 0.0).turned(pi * F64(rib) / 8.0)
    trace_curve(
      pen,
      outward * (radius - 25.0),
      outward * (radius * 0.6),
      outward * (radius * 0.45) - at(0.0, 50.0),
    )
    stroke(pen, 9.0, dark_flesh.paled(pallor).css(opacity: 0.22))
  }
}

fn paint_head(pen: Pen, ms: F64, pallor: F64) {
  sway = 35.0 * (ms / 380.0).sin()
  trace_curve(pen, at(330.0, -530.0), at(470.0, -600.0), at(500.0 - sway, -740.0))
  stroke(pen, 36.0, dark_flesh.paled(pallor).css())

  trace_curve(pen, at(0.0, -380.0), at(150.0, -480.0), at(300.0, -480.0))
  stroke(pen, 215.0, flesh.paled(pallor).css())
  trace_curve(pen, at(300.0, -480.0), at(400.0, -480.0), at(455.0, -455.0))
  stroke(pen, 125.0, flesh.paled(pallor).css())
  fill_oval(pen, at(495.0, -442.0), 22.0, 44.0, 0.35, pale_flesh.paled(pallor).css())

  // A violet snail's tentacles are forked.
  trace_curve(pen, at(270.0, -550.0), at(300.0, -700.0), at(370.0 + sway, -800.0))
  stroke(pen, 38.0, flesh.paled(pallor).css())
  trace_curve(pen, at(290.0, -640.0), at(270.0, -700.0), at(250.0 + sway * 0.5, -745.0))
  stroke(pen, 28.0, flesh.paled(pallor).css())

  is_blinking = ms.floor_mod(4300.0) > 4170.0
  fill_oval(pen, at(325.0, -495.0), 31.0, if is_blinking { 6.0 } else { 33.0 }, 0.0, "#1d1040")
  if not is_blinking { fill_circle(pen, at(335.0, -482.0), 11.0, white.css()) }
}

// The side that faces the sky is deep violet and the side below is pale, which hides it both ways.
fn paint_shell(pen: Pen, pallor: F64) {
  shading = pen.create_linear_gradient(60, 380, -80, -400)
  shading.add_color_stop(0, rgb(0x4a1f9e).paled(pallor).css())
  shading.add_color_stop(0.45, rgb(0x8a55e0).paled(pallor).css())
  shading.add_color_stop(1, rgb(0xeadcff).paled(pallor).css())
  trace_whorl(pen, 0.0, 1.0)
  pen.fill_style = shading
  pen.fill()

  for line in 0..44 {
    turns = F64(line) / 24.0
    trace_curve(
      pen,
      whorl_at(turns),
      (whorl_at(turns + 0.03) + whorl_at(turns + 1.03)) * 0.5,
      whorl_at(turns + 1.0),
    )
    stroke(pen, 6.0, white.css(opacity: 0.16))
  }

  trace_whorl(pen, 0.0, 3.4)
  stroke(pen, 13.0, rgb(0x38167d).paled(pallor / 2.0).css())
  trace_curve(
    pen,
    whorl_at(0.0),
    (whorl_at(0.0) + whorl_at(1.0)) * 0.5 + at(45.0, -20.0),
    whorl_at(1.0),
  )
  stroke(pen, 30.0, pale_flesh.paled(pallor).css())
  pen.begin_path()
  pen.arc(-10, 20, 290, 0.55 * pi, 0.85 * pi)
  stroke(pen, 26.0, white.css(opacity: 0.3))
}

// The shell's outline is a logarithmic spiral, followed inward from its lip.
fn whorl_at(turns: F64) -> Point {
  at(430.0 * (-0.72 * turns).exp(), 0.0).turned(1.0 + turns * tau)
}

fn trace_whorl(pen: Pen, from: F64, to: F64) {
  pen.begin_path()
  steps = ((to - from) * 40.0).to_int_clamped()
  for step in 0..=steps {
    point = whorl_at(from + F64(step) / 40.0)
    pen.line_to(point.x, point.y)
  }
}

fn cup_radius(voyage: Voyage) -> F64 {
  max(F64(voyage.foot.pocket_radius()), 45.0 + 40.0 * voyage.foot.stretch()) + 20.0
}

// The foot and its cup are painted in the world's frame.
pub fn paint_foot(pen: Pen, voyage: Voyage) {
  root = voyage.placement().in_world(at(130.0, -170.0))
  tip = voyage.cup_at() - at(0.0, cup_radius(voyage) + 15.0)
  paint_stalk(pen, root, at(tip.x - 40.0, min(root.y, tip.y) - 70.0), tip)
}

// How far from the foot's mouth its air may show, as a pocket, a glow or a spill.
pub fn air_reach(voyage: Voyage) -> F64 { cup_radius(voyage) + 330.0 }

// The pocket of air is just the size of the bubble that it would make.
pub fn paint_cup(pen: Pen, voyage: Voyage) {
  (mouth, cup, pocket) = (voyage.cup_at(), cup_radius(voyage), F64(voyage.foot.pocket_radius()))
  is_filling = voyage.foot.is_cupped and voyage.is_foot_exposed()
  if is_filling { glow(pen, mouth, air_reach(voyage), gold, 0.75) }
  if pocket > 0.0 and not is_filling { paint_spill(pen, mouth + at(0.0, pocket), F64(voyage.ms)) }
  if pocket > 0.0 {
    fill_circle(pen, mouth, pocket, gold.mixed(white, 0.35).css(opacity: 0.92))
    fill_oval(pen, mouth + at(-0.35, 0.5) * pocket, 0.26 * pocket, 0.14 * pocket, 0.6, white.css())
  }

  pen.begin_path()
  pen.arc(mouth.x, mouth.y, cup + 6.0, pi, tau)
  stroke(pen, 52.0, flesh.css())
  pen.begin_path()
  pen.arc(mouth.x, mouth.y, cup - 10.0, pi, tau)
  stroke(pen, 16.0, pale_flesh.css())
}

pub fn paint_pocket_edge(pen: Pen, voyage: Voyage) {
  pocket = F64(voyage.foot.pocket_radius())
  width = min(pocket, 32.0)
  trace_circle(pen, voyage.cup_at(), pocket - width / 2.0)
  stroke(pen, width, gold.css())
}

// Air that escapes from a foot that's held under water.
fn paint_spill(pen: Pen, from: Point, ms: F64) {
  for index in 0..7 {
    rise = (ms / 420.0 + F64(index) / 7.0).floor_mod(1.0)
    place = from + at((F64(index) * 2.4).sin() * (60.0 + 90.0 * rise), 300.0 * rise)
    fill_circle(pen, place, 30.0 - 18.0 * rise, gold.css(opacity: 1.0 - rise))
  }
}

// A row of discs along the curve, which taper toward the cup.
fn paint_stalk(pen: Pen, root: Point, bend: Point, tip: Point) {
  color = flesh.css()
  for step in 0..=40 {
    share = F64(step) / 40.0
    center = root.toward(bend, share).toward(bend.toward(tip, share), share)
    fill_circle(pen, center, 80.0 - 42.0 * share.sqrt(), color)
  }
}
