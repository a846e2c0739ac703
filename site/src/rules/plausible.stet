// Whether a snail could have sailed a recording. Anyone can forge a link, and the canvas, the gap
// and the chart are only made for what a snail could do.
import ./foot { least_air, most_air, radius_of }
import ./recording { Recording }
import ./voyage { first_bubbles, longest_step_ms }
import ./wear { longest_life_ms }
import ./weather { voyage_ms }

// This is over ten times as far as the pilot sails, and as much as the gap has room for.
const most_meters = 999_000

// The voyage fits in a day and on the chart. Each bubble has a size that the foot can seal, had
// time to be caught since the one before, and wears out.
pub fn is_plausible(recording: Recording) -> Bool {
  end = recording.end()
  if end.ms > voyage_ms or end.meters > most_meters { return false }
  var last_ms = 0
  for at, stay in recording.stays {
    air = if at < first_bubbles.size { most_air } else { min(stay.sealed_ms - last_ms, most_air) }
    if not (radius_of(least_air) <= stay.circle.radius <= radius_of(air)) { return false }
    life_ms = (stay.lost_ms else end.ms) - stay.sealed_ms
    if not (0 <= life_ms <= longest_life_ms(stay.circle.radius) + longest_step_ms) { return false }
    last_ms = stay.sealed_ms
  }

  true
}
