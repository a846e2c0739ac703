// The snail's foot, which cups air while it's out of the water and seals it into a bubble.
import ./circle { Radius }

// Air is counted in the milliseconds that it took to catch.
pub const least_air = 100
pub const most_air = 1500
pub type Air = Int where 0 <= it <= most_air

// A bubble's radius, squared, grows by this much with each unit of air.
const spread_of_air = 80

// How long the foot takes to stretch right out, and to press a new bubble on to the raft.
const stretch_ms = 160
const pressing_ms = 320

pub type Foot {
  pub readonly is_cupped: Bool,
  pub readonly air: Air,
  stretched_ms: Int,
  busy_ms: Int,
}
  claim @is_cupped or @air == 0

pub fn Foot.new() -> Foot {
  Foot { is_cupped: false, air: 0, stretched_ms: 0, busy_ms: 0 }
}

// The radius of this much air. It's the same for the pocket in the foot and for a sealed bubble.
pub fn radius_of(air: Air) -> Radius {
  claim result * result <= air * spread_of_air < (result + 1) * (result + 1)

  (air * spread_of_air).isqrt()
}

pub proof fn more_air_is_never_smaller(less: Air, more: Air) {
  require less <= more
  claim radius_of(less) <= radius_of(more)
}

pub fn Foot.pocket_radius(self) -> Radius {
  claim result * result <= @air * spread_of_air < (result + 1) * (result + 1)

  radius_of(@air)
}

// From 0, when the foot is curled up, to 1, when it's at full stretch.
pub fn Foot.stretch(self) -> F64 { F64(@stretched_ms) / F64(stretch_ms) }

pub fn Foot.cup(edit self) {
  claim @is_cupped and @air == old @air

  @is_cupped = true
}

// A cupped foot fills above the water, and spills just as fast below it.
pub fn Foot.advance(edit self, ms: Size, is_exposed: Bool) {
  claim if @is_cupped and is_exposed { @air == min(old @air + ms, most_air) }
  claim if not is_exposed { @air == max(old @air - ms, 0) }
  claim if @air > old @air { @is_cupped and is_exposed }
  claim @is_cupped == old @is_cupped

  is_filling = @is_cupped and is_exposed
  @air = if is_filling { min(@air + ms, most_air) } else { max(@air - ms, 0) }

  is_reaching = @is_cupped and @busy_ms == 0
  @stretched_ms = (@stretched_ms + if is_reaching { ms } else { -ms }).clamp(0, stretch_ms)
  @busy_ms = max(@busy_ms - ms, 0)
}

// Opens the foot, and returns the radius of the new bubble if there was enough air for one.
pub fn Foot.seal(edit self) -> Radius? {
  claim (result is none) == (old @air < least_air)
  claim if result is some(radius) { radius == old @pocket_radius() }
  claim @air == 0 and not @is_cupped

  air = replace(edit @air, 0)
  @is_cupped = false
  if air < least_air { return none }
  @busy_ms = pressing_ms
  radius_of(air)
}
