// How a raft's shape decides the way that it floats and sails.
import ./circle { Circle, grip }
import ./point { center_of }

// How the raft sits in flat water.
pub data Trim {
  // The angle at which it rests. The side with more air rides higher.
  lean: F64,
  // How far the snail's grip is under water. A wide raft rides high, and a tall one low.
  draft: F64,
  // How much wind it catches, less what the water holds back.
  sail: F64,
}

const greatest_lean = 0.3

// Lift and weight are both measured as the square of a radius.
pub fn lift_of(circle: Circle) -> Int { circle.radius * circle.radius }

pub fn can_bear(circles: [Circle], weight: Int) -> Bool { circles.sum(lift_of) >= weight }

pub fn trim_of(circles: [Circle], weight: Int) -> Trim {
  lean = lean_of(circles)
  draft = draft_of(circles, lean, weight)
  Trim { lean, draft, sail: sail_of(circles, Trim { lean, draft, sail: 0.0 }) }
}

// How much of a bubble stands out of the water, from 0 to 1.
pub fn Trim.dry_share(self, circle: Circle) -> F64 {
  share_above(@height_of(circle), F64(circle.radius))
}

fn Trim.height_of(self, circle: Circle) -> F64 { center_of(circle).turned(@lean).y - @draft }

// This curve is within three hundredths of the true area of a circle's segment.
fn share_above(height: F64, radius: F64) -> F64 {
  rise = (0.5 + height / (2.0 * radius)).clamp(0.0, 1.0)
  (rise + 2.0 * rise * rise * (3.0 - 2.0 * rise)) / 3.0
}

fn lean_of(circles: [Circle]) -> F64 {
  lift = circles.sum(lift_of)
  if lift == 0 { return 0.0 }
  middle = F64(circles.sum(circle => lift_of(circle) * circle.x)) / F64(lift)
  greatest_lean * (middle / 600.0).tanh()
}

// Finds, by halving, the waterline at which the air below it bears the weight. If all of the air
// isn't enough, the raft and the grip are both just under water.
fn draft_of(circles: [Circle], lean: F64, weight: Int) -> F64 {
  floats = circles.map(circle => (center_of(circle).turned(lean).y, F64(circle.radius)))
  var low = -1000.0, high = floats.map(((y, radius)) => y + radius).max() else 0.0
  if not can_bear(circles, weight) { return max(high, F64(grip.radius)) }
  for _ in 0..12 {
    line = (low + high) / 2.0
    var borne = 0.0
    for (y, radius) in floats {
      borne += radius * radius * (1.0 - share_above(y - line, radius))
    }

    if borne < F64(weight) { low = line } else { high = line }
  }

  high
}

// A bubble catches wind by the cube of its radius, so one large bubble outsails the same air in
// small ones. The wind is stronger higher up, and a long wet hull drags.
fn sail_of(circles: [Circle], trim: Trim) -> F64 {
  var caught = 0.0, wetted = 0.0
  for circle in circles {
    (radius, dry) = (F64(circle.radius), trim.dry_share(circle))
    caught += dry * (radius / 200.0).powi(3) * (1.0 + max(trim.height_of(circle), 0.0) / 900.0)
    wetted += (1.0 - dry) * radius
  }

  caught / (1.0 + wetted / 2000.0)
}
