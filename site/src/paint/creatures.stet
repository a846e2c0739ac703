// The creatures along the way. They're behind the snail, and the large ones are far off.
import browser
import math { pi }
import ../rules/point { Point }
import ../rules/sightings { Creature }
import ../rules/voyage { Voyage }
import ./brush { Pen, at, fill_circle, fill_oval, scatter, stroke, trace_circle, trace_curve }
import ./colors { rgb, white }
import ./frame { Frame, scenery_units_a_meter }

// No creature reaches further than this from its middle.
const widest = 3200.0

pub fn paint_creatures(pen: Pen, frame: Frame, voyage: Voyage) {
  for creature in Creature.all {
    x = creature.meters * scenery_units_a_meter - frame.travel
    if not (frame.camera.left - widest < x < frame.camera.right + widest) { continue }
    match creature {
      :sailors => for index in 0..5 { paint_sailor(pen, voyage, x + F64(index - 2) * 620.0, index) }
      :jellies => for index in 0..6 { paint_jelly(pen, frame, x + F64(index - 3) * 560.0, index) }
      :flying_fish => for index in 0..6 { paint_flying_fish(pen, frame, x, index) }
      :turtle => oncoming(pen, at(x, -1350.0), 0.08, 1.0, () => paint_turtle(pen, frame))
      :whale => oncoming(pen, at(x, -1400.0), 0.04, 1.0, () => paint_whale(pen, frame))
    }
  }
}

fn placed(pen: Pen, place: Point, angle: F64, size: F64, paint_creature: fn()) {
  pen.save()
  pen.translate(place.x, place.y)
  pen.rotate(angle)
  pen.scale(size, size)
  paint_creature()
  pen.restore()
}

// A swimmer is drawn facing ahead, and turned round here to face the way that it crosses the
// screen.
fn oncoming(pen: Pen, place: Point, angle: F64, size: F64, paint_creature: fn()) {
  placed(pen, place, -angle, size, () => {
    pen.scale(-1, 1)
    paint_creature()
  })
}

// Fills a shape that starts at the first point, and goes on in curves given as a bend and an end.
fn fill_outline(pen: Pen, start: Point, curves: [(F64, F64, F64, F64)], color: Str) {
  pen.begin_path()
  pen.move_to(start.x, start.y)
  for (bend_x, bend_y, x, y) in curves { pen.quadratic_curve_to(bend_x, bend_y, x, y) }
  pen.fill_style = color
  pen.fill()
}

fn paint_sailor(pen: Pen, voyage: Voyage, x: F64, index: Int) {
  (sea, ms) = (voyage.sea, voyage.ms)
  size = 0.65 + 0.45 * scatter(index, 12)
  placed(pen, at(x, sea.height_at(x, ms)), sea.slope_at(x, ms).atan(), size, () => {
    for strand in -5..=5 {
      root = at(F64(strand) * 30.0, 0.0)
      sway = 20.0 * (F64(ms) / 300.0 + F64(strand)).sin()
      trace_curve(pen, root, root + at(0.0, -70.0), root + at(sway, -130.0))
      stroke(pen, 12.0, "#4d7dff")
    }

    sail = [(-110.0, 190.0, 10.0, 250.0), (130.0, 170.0, 150.0, 10.0)]
    fill_outline(pen, at(-150.0, 10.0), sail, "rgb(225 240 255 / 0.7)")
    stroke(pen, 8.0, "#6f9bff")
    fill_oval(pen, Point {}, 195.0, 42.0, 0.0, "#2447d8")
  })
}

fn paint_jelly(pen: Pen, frame: Frame, x: F64, index: Int) {
  pulse = (frame.ms / 450.0 + F64(index) * 2.0).sin()
  place = at(x, -850.0 - 900.0 * scatter(index, 13) + 40.0 * pulse)
  placed(pen, place, 0.5 * scatter(index, 14) - 0.25, 0.6 + 0.6 * scatter(index, 15), () => {
    rim = 210.0 + 22.0 * pulse
    for strand in -4..=4 {
      root = at(rim * F64(strand) / 4.5, 0.0)
      trace_curve(pen, root, root + at(30.0 * pulse, -120.0), root * 0.8 + at(0.0, -260.0))
      stroke(pen, 7.0, white.css(opacity: 0.25))
    }

    bell = [(-rim, 190.0, 0.0, 190.0), (rim, 190.0, rim, 0.0), (0.0, -45.0, -rim, 0.0)]
    fill_outline(pen, at(-rim, 0.0), bell, "rgb(225 235 255 / 0.3)")
    for ring in 0..4 {
      trace_circle(pen, at(0.0, 85.0) + at(48.0, 0.0).turned(F64(ring) * pi / 2.0 + 0.6), 28.0)
      stroke(pen, 11.0, "rgb(255 190 235 / 0.6)")
    }
  })
}

fn paint_flying_fish(pen: Pen, frame: Frame, x: F64, index: Int) {
  leap = frame.ms / 520.0 + F64(index) * 1.9
  place = at(x + F64(index - 3) * 520.0, 120.0 + 750.0 * leap.sin())
  oncoming(pen, place, 0.55 * leap.cos(), 0.75 + 0.35 * scatter(index, 16), () => {
    tail = [
      (-240.0, 30.0, -300.0, 80.0), (-240.0, 0.0, -320.0, -100.0), (-240.0, -40.0, -170.0, 0.0),
    ]
    fill_outline(pen, at(-170.0, 0.0), tail, "#4f86c6")
    fill_oval(pen, Point {}, 210.0, 46.0, 0.0, "#4f86c6")
    fill_oval(pen, at(10.0, -16.0), 175.0, 26.0, 0.0, "#e3f1fb")
    wing = [(10.0, 190.0, -190.0, 230.0), (-130.0, 70.0, 20.0, 10.0)]
    fill_outline(pen, at(90.0, 10.0), wing, "rgb(215 238 255 / 0.75)")
    fill_circle(pen, at(150.0, 8.0), 12.0, "#10203f")
  })
}

fn paint_turtle(pen: Pen, frame: Frame) {
  skin = rgb(0x8fbf9a).mixed(frame.palette.deeps, 0.55).css()
  shell = rgb(0xb08a56).mixed(frame.palette.deeps, 0.5).css()
  beat = (frame.ms / 700.0).sin()
  flipper = [(60.0, -330.0, -380.0, -560.0), (-150.0, -260.0, -130.0, 0.0)]
  placed(
    pen,
    at(-480.0, -20.0),
    -0.9 - 0.2 * beat,
    0.55,
    () => fill_outline(pen, at(90.0, 0.0), flipper, skin),
  )
  fill_oval(pen, at(680.0, 40.0), 240.0, 125.0, 0.15, skin)
  fill_oval(pen, at(0.0, -10.0), 590.0, 130.0, 0.0, skin)
  back = [(-350.0, 350.0, 80.0, 340.0), (460.0, 310.0, 580.0, 30.0), (0.0, -80.0, -680.0, 0.0)]
  fill_outline(pen, at(-680.0, 0.0), back, shell)
  for seam in -2..=2 {
    x = F64(seam) * 190.0
    trace_curve(pen, at(x, -15.0), at(x * 1.1, 150.0), at(x * 0.7, 320.0 - 22.0 * F64(seam * seam)))
    stroke(pen, 12.0, skin)
  }

  placed(
    pen,
    at(370.0, -50.0),
    0.45 * beat,
    1.0,
    () => fill_outline(pen, at(90.0, 0.0), flipper, skin),
  )
  fill_circle(pen, at(790.0, 85.0), 22.0, frame.palette.deeps.css())
}

fn paint_whale(pen: Pen, frame: Frame) {
  hide = frame.palette.deeps.mixed(rgb(0x6f9cc8), 0.3)
  pale = hide.mixed(white, 0.16).css()
  lift = 170.0 * (frame.ms / 1300.0).sin()
  body = [
    (2150.0, 380.0, 700.0, 470.0),
    (-200.0, 520.0, -800.0, 400.0),
    (-900.0, 500.0, -1080.0, 500.0),
    (-1020.0, 400.0, -1100.0, 330.0),
    (-1700.0, 150.0, -2250.0, 90.0 + lift),
    (-2450.0, 400.0 + lift, -2950.0, 430.0 + lift * 1.6),
    (-2700.0, 200.0 + lift, -2640.0, 20.0 + lift * 1.3),
    (-2750.0, -120.0 + lift, -2900.0, -330.0 + lift * 1.6),
    (-2450.0, -280.0 + lift, -2250.0, -70.0 + lift),
    (-1300.0, -250.0, -300.0, -500.0),
    (1900.0, -750.0, 2300.0, 40.0),
  ]

  fill_outline(pen, at(2300.0, 40.0), body, hide.css())
  for pleat in 0..4 {
    drop = F64(pleat) * 85.0
    trace_curve(
      pen,
      at(2230.0 - drop, 20.0 - drop),
      at(1650.0, -20.0 - drop * 1.7),
      at(1050.0 - drop * 1.5, -110.0 - drop * 1.2),
    )
    stroke(pen, 16.0, pale)
  }

  fin = [(500.0, -850.0, -450.0, -950.0 - lift * 0.5), (150.0, -650.0, 330.0, -230.0)]
  fill_outline(pen, at(720.0, -230.0), fin, pale)
  fill_circle(pen, at(1080.0, 20.0), 34.0, frame.palette.deeps.css())
}
