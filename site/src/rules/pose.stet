// Where the snail and its foot are in the water. The rules and the picture both read this.
import math { pi }
import ./point { Point }

// How far ahead of its grip the snail cups its foot.
pub const foot_x = 560.0

// The raft follows the water a little late, which is what makes it rock.
const rocking_lag_ms = 260.0
const settling_lag_ms = 350.0

// `depth` is how far the snail's grip is below the surface, and `tilt` how far the front is raised.
pub data Pose { depth: F64 = 0.0, tilt: F64 = 0.0 }

pub fn Pose.follow(edit self, depth: F64, lean: F64, slope: F64, ms: Size) {
  @depth += (depth - @depth) * eased(ms, settling_lag_ms)
  @tilt += (lean + 0.8 * slope.atan() - @tilt) * eased(ms, rocking_lag_ms)
}

fn eased(ms: Size, lag_ms: F64) -> F64 { 1.0 - (-F64(ms) / lag_ms).exp() }

// The way that a new bubble would roll, which is downhill.
pub fn Pose.heading(self) -> F64 { (-4.5 * @tilt).clamp(-pi / 2.0, pi / 2.0) }

// How far a wave of this height would lift the outstretched foot clear of the water.
pub fn Pose.clearance(self, wave_height: F64) -> F64 {
  max(0.6 * wave_height - 20.0 - 0.22 * @depth, @curled_clearance() + 70.0)
}

// However deep it hangs, a snail that's afloat can stretch its foot through the top of any wave.
// That lasts about half a second, which is well under half of what a high raft gets.
pub fn least_clearance(rise: F64) -> F64 { 400.0 * (rise - 0.85) }

fn Pose.curled_clearance(self) -> F64 { -max(@depth + 110.0, 160.0) }

// The mouth of the cupped foot, which is `clearance` above the surface at full stretch.
pub fn Pose.cup_at(self, surface: F64, clearance: F64, stretch: F64) -> Point {
  curled = @curled_clearance()
  Point { x: foot_x, y: surface + curled + (clearance - curled) * stretch }
}
