// The waves. They come from ahead and keep their shape, so a player can see what's on its way.
import math { tau }
import ./weather { weather_at }

// How far a wave travels toward the snail in a millisecond.
pub const wave_speed = 2.0

const wave_ms = 2700.0

// No crest's swell is higher than this, and no trough's is deeper.
pub const highest_swell = 1.24

// Seas that have different seeds have different runs of high and low waves.
pub data Sea { seed: u16 }

pub const other_seas = 65_535

// Each choice gives one of the other seas.
pub fn Sea.other(self, choice: Int) -> Sea {
  require 0 <= choice < other_seas
  claim result != self

  Sea { seed: u16(if choice < @seed { choice } else { choice + 1 }) }
}

// How far up its own wave a place is, from -1 in any trough to 1 on any crest. x is how far the
// place is ahead of the snail.
pub fn Sea.rise_at(self, x: F64, ms: Int) -> F64 {
  (count, shift) = (waves_before(x, ms), F64(@seed))

  // Some waves are longer than others. The voyage begins in a trough.
  phase = tau * count + 0.9 * ((count * 1.9 + shift).sin() - shift.sin())
  -phase.cos()
}

// The swell at a place, from about -1 in a trough to about 1 on a crest, whatever the weather.
pub fn Sea.swell_at(self, x: F64, ms: Int) -> F64 {
  (count, shift) = (waves_before(x, ms), F64(@seed))

  // Some waves are higher than others.
  size = 0.95 + 0.17 * (count * 1.3 + shift * 2.0).sin() + 0.12 * (count * 2.9 + shift * 3.0).sin()
  @rise_at(x, ms) * size
}

// The height of the water above its mean level.
pub fn Sea.height_at(self, x: F64, ms: Int) -> F64 {
  @swell_at(x, ms) * weather_at(arrival(x, ms).to_int_clamped()).swell
}

// How much the water rises for each unit ahead.
pub fn Sea.slope_at(self, x: F64, ms: Int) -> F64 {
  (@height_at(x + 100.0, ms) - @height_at(x - 100.0, ms)) / 200.0
}

// When the water that's now at x will reach the snail.
fn arrival(x: F64, ms: Int) -> F64 { F64(ms) + x / wave_speed }

fn waves_before(x: F64, ms: Int) -> F64 { arrival(x, ms) / wave_ms }

test "the wave that's seen ahead is the one that arrives" (seed: u16, ms: u16) {
  sea = Sea { seed }
  expect sea.height_at(4000.0, ms).is_near(sea.height_at(0.0, Int(ms) + 2000), 0.001)
}

test "every sea starts in a trough, and brings a crest within two and a half seconds" (seed: u16) {
  sea = Sea { seed }
  expect sea.swell_at(0.0, 0) < -0.6
  expect any tenths in 0..25 { sea.swell_at(0.0, tenths * 100) > 0.6 }
}

test "no wave is higher than the highest swell" (seed: u16, tens: u16) {
  expect Sea { seed }.swell_at(0.0, 10 * Int(tens)).abs() <= highest_swell
}
