// How a snail hangs in the water, be it the player's or the rival, and where its foot is.
import math { pi }
import ./circle { grip }
import ./hull { Trim }
import ./point { Point }

// How far ahead of its grip the snail cups its foot.
pub const foot_x = 560.0

// The snail is lost once its raft has been too small for this long.
pub const sinking_ms = 8000

// The raft follows the water a little late, which is what makes it rock.
const rocking_lag_ms = 260.0
const settling_lag_ms = 350.0

// `depth` is how far the snail's grip is below the surface, and `tilt` how far the front is raised.
// `sunk_ms` is its time spent sinking, less what has been paid back.
pub data Pose { depth: F64, tilt: F64, sunk_ms: Size }

// Whether the raft can bear the snail while some time passes. One that's `outgrown` could at the
// start, so that time doesn't count as sinking, but the snail doesn't come up in it either.
pub type Buoyancy = afloat | outgrown | sinking

// At the launch, a snail hangs as it would in flat water.
pub fn Pose.new(trim: Trim) -> Pose { Pose { depth: trim.draft, tilt: trim.lean, sunk_ms: 0 } }

// `slope` is that of the water at the grip.
pub fn Pose.advance(edit self, ms: Size, trim: Trim, slope: F64, buoyancy: Buoyancy) {
  claim if buoyancy == :sinking { @sunk_ms == old @sunk_ms + ms }
  claim if buoyancy != :sinking { @sunk_ms == max(old @sunk_ms - 2 * ms, 0) }
  claim if buoyancy != :afloat { @depth >= old @depth or @depth.is_nan() }

  (depth_before, sunk_before) = (@depth, @sunk_depth())
  @sunk_ms = if buoyancy == :sinking { @sunk_ms + ms } else { @sunk_ms - min(2 * ms, @sunk_ms) }
  sunk = @sunk_depth()

  // A raft that can't bear the snail neither lifts it to its draft nor drags it there. The grip
  // goes under, and the snail goes on down from wherever it was.
  draft = if buoyancy == :afloat { trim.draft } else { F64(grip.radius) }
  @depth += (draft + sunk - @depth) * eased(ms, settling_lag_ms)
  if buoyancy != :afloat {
    @depth = max(@depth, depth_before + max(sunk - sunk_before, 0.0))
  }

  @tilt += (trim.lean + 0.8 * slope.atan() - @tilt) * eased(ms, rocking_lag_ms)
}

// The snail goes down slowly at first, which leaves a wave or two in which to save it.
fn Pose.sunk_depth(self) -> F64 { 1500.0 * (F64(@sunk_ms) / F64(sinking_ms)).powi(3) }

fn eased(ms: Size, lag_ms: F64) -> F64 { 1.0 - (-F64(ms) / lag_ms).exp() }

// The way that a new bubble would roll, which is downhill.
pub fn Pose.heading(self) -> F64 { (-4.5 * @tilt).clamp(-pi / 2.0, pi / 2.0) }

// How far a wave of this height would lift the outstretched foot clear of the water.
pub fn Pose.clearance(self, wave_height: F64) -> F64 {
  max(0.6 * wave_height - 20.0 - 0.22 * @depth, @curled_clearance() + 70.0)
}

// However deep it hangs, a snail that's afloat can stretch its foot through the top of any wave.
// That lasts about half a second, which is well under half of what a high raft gets.
pub fn least_clearance(rise: F64) -> F64 { 400.0 * (rise - 0.85) }

fn Pose.curled_clearance(self) -> F64 { -max(@depth + 110.0, 160.0) }

// The mouth of the cupped foot, which is `clearance` above the surface at full stretch.
pub fn Pose.cup_at(self, surface: F64, clearance: F64, stretch: F64) -> Point {
  curled = @curled_clearance()
  Point { x: foot_x, y: surface + curled + (clearance - curled) * stretch }
}
