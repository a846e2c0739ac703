// What's left to see of a change to the raft. None of this has any effect on the voyage.
import browser
import math { tau }
import ../rules/circle { Circle }
import ../rules/point { Point, center_of }
import ../rules/raft { Bubble, Loss }
import ../rules/voyage { Voyage }
import ./brush { Pen, at, fill_circle, scatter, stroke, trace_circle }
import ./bubbles { paint_bubble }
import ./colors { white }

const rolling_ms = 260
const burst_ms = 550
const drifting_ms = 4000

// A bubble that has left the raft, and when. It's placed in the world's frame.
data Remnant { center: Point, radius: F64, since_ms: Int }

// The newest bubble, on its way from the foot. `from` is in the raft's frame.
data Arrival { id: Int, from: Point, since_ms: Int }

pub type Wake { bursts: List<Remnant>, drifters: List<Remnant>, arrival: Arrival? }

pub fn Wake.new() -> Wake { Wake { bursts: [], drifters: [], arrival: none } }

pub fn Wake.add_arrival(edit self, bubble: Bubble, voyage: Voyage) {
  @arrival = Arrival { id: bubble.id, from: voyage.cup_from_grip(), since_ms: voyage.ms }
}

pub fn Wake.add_loss(edit self, loss: Loss, voyage: Voyage) {
  @bursts.push(remnant_of(loss.popped.circle, voyage))
  @drifters.extend(loss.adrift.map(bubble => remnant_of(bubble.circle, voyage)))
}

fn remnant_of(circle: Circle, voyage: Voyage) -> Remnant {
  center = voyage.placement().in_world(center_of(circle))
  Remnant { center, radius: F64(circle.radius), since_ms: voyage.ms }
}

// Drifting bubbles fall astern faster and faster, and settle on to the water.
pub fn Wake.advance(edit self, voyage: Voyage, ms: Int) {
  @bursts.retain(burst => voyage.ms - burst.since_ms < burst_ms)
  @drifters.retain(drifter => voyage.ms - drifter.since_ms < drifting_ms)
  for edit drifter in @drifters {
    age = F64(voyage.ms - drifter.since_ms)
    drifter.center.x -= F64(ms) * (0.15 + age / 2200.0)
    afloat = voyage.sea.height_at(drifter.center.x, voyage.ms) + 0.6 * drifter.radius
    drifter.center.y += (afloat - drifter.center.y) * min(F64(ms) * age / 300_000.0, 1.0)
  }
}

pub fn Wake.is_rolling(self, bubble: Bubble, now_ms: Int) -> Bool {
  @arrival is some(arrival) and arrival.id == bubble.id and now_ms - arrival.since_ms < rolling_ms
}

// Where a bubble of the raft is to be drawn, in the raft's frame.
pub fn Wake.place_of(self, bubble: Bubble, now_ms: Int) -> Point {
  berth = center_of(bubble.circle)
  arrival = @arrival else return berth
  if arrival.id != bubble.id { return berth }
  remaining = max(1.0 - F64(now_ms - arrival.since_ms) / F64(rolling_ms), 0.0)
  berth.toward(arrival.from, remaining.powi(3))
}

pub fn Wake.paint(self, pen: Pen, now_ms: Int) {
  for drifter in @drifters {
    pen.global_alpha = 0.6 * (1.0 - (F64(now_ms - drifter.since_ms) / F64(drifting_ms)).powi(2))
    paint_bubble(pen, drifter.center, drifter.radius)
  }

  pen.global_alpha = 1
  for burst in @bursts {
    paint_burst(pen, burst, F64(now_ms - burst.since_ms) / F64(burst_ms))
  }
}

fn paint_burst(pen: Pen, burst: Remnant, progress: F64) {
  spread = progress.sqrt()
  trace_circle(pen, burst.center, burst.radius * (1.0 + 0.4 * spread))
  stroke(pen, 14.0, white.css(opacity: max(0.8 - 2.0 * progress, 0.0)))
  for drop in 0..14 {
    reach = burst.radius + (120.0 + 220.0 * scatter(drop, burst.since_ms)) * spread
    flight = at(reach, 0.0).turned(tau * F64(drop) / 14.0) - at(0.0, 220.0 * progress * progress)
    fill_circle(pen, burst.center + flight, 20.0 * (1.0 - progress), white.css(opacity: 0.9))
  }
}
