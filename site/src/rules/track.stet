// How far a voyage had gone at each moment, kept as a few straight legs so that it fits in a link.

// No leg is more than this many meters from a fix that it stands for.
const tolerance = 4

// Speeds are in meters for this many milliseconds, which is fine enough for whole numbers.
const speed_ms = 1_000_000

// `meters` is rounded down.
pub data Fix { ms: Size, meters: Size }

// Voyages are recorded, compared and saved in these. Rounding up could make a best read as more
// than its voyage did.
pub fn whole_meters(meters: F64) -> Size { meters.floor().to_int_clamped() }

// The legs go from each of the `corners` to the next. At any speed from `slowest` to `fastest`, the
// last leg would still be near all of its fixes.
pub type Track { pub readonly corners: List<Fix>, slowest: Int, fastest: Int }
  claim @corners.size > 0 and @corners[0] == Fix { ms: 0, meters: 0 }
  claim every later in 0..@corners.size {
    every earlier in 0..later { @corners[earlier].ms < @corners[later].ms }
  }

pub fn Track.new() -> Track {
  Track { corners: [Fix { ms: 0, meters: 0 }], slowest: 0, fastest: 0 }
}

// Stretches the last leg to the fix if it can, and otherwise starts another.
pub fn Track.add(edit self, fix: Fix) {
  require fix.ms > @corners[@corners.size - 1].ms
  claim @corners[@corners.size - 1] == fix

  // So the track stays within four meters of every fix that was ever added.
  claim @keeps_to(fix)
  claim every earlier: Fix {
    if (old self).keeps_to(earlier) { @keeps_to(earlier) }
  }

  is_stretched = @can_stretch_to(fix)
  if is_stretched { _ = @corners.pop() }
  start = @corners[@corners.size - 1]
  (ms, meters) = (fix.ms - start.ms, fix.meters - start.meters)
  slowest = ((meters - tolerance) * speed_ms).ceil_div(ms)
  fastest = ((meters + tolerance) * speed_ms).floor_div(ms)
  @slowest = if is_stretched { max(@slowest, slowest) } else { slowest }
  @fastest = if is_stretched { min(@fastest, fastest) } else { fastest }
  @corners.push(fix)
  prove allows(fix, start, slowest, fastest)
  prove every earlier: Fix {
    if is_stretched and allows(earlier, start, old @slowest, old @fastest) {
      allows(earlier, start, @slowest, @fastest) and is_near_leg(earlier, start, fix)
    }
  } by {
    stretching_is_allowed(earlier, start, fix, old @slowest, old @fastest)
  }
}

fn Track.can_stretch_to(self, fix: Fix) -> Bool {
  if @corners.size < 2 { return false }
  start = @corners[@corners.size - 2]
  (ms, meters) = (fix.ms - start.ms, fix.meters - start.meters)
  @slowest * ms <= meters * speed_ms <= @fastest * ms
}

// The distance along these legs at a time. It stops at their end.
pub fn meters_at(corners: [Fix], ms: Size) -> F64 {
  leg = corners.find_where(corner => corner.ms > ms)
    else return F64(corners[corners.size - 1].meters)
  (from, to) = (corners[leg - 1], corners[leg])
  F64(from.meters) + F64((to.meters - from.meters) * (ms - from.ms)) / F64(to.ms - from.ms)
}

// Whether the leg for the fix's time is within four meters of it, and will be if it's stretched.
spec fn Track.keeps_to(self, fix: Fix) -> Bool {
  0 < fix.ms <= @corners[@corners.size - 1].ms
    and allows(fix, @corners[@corners.size - 2], @slowest, @fastest)
    and every leg in 1..@corners.size { is_near_leg(fix, @corners[leg - 1], @corners[leg]) }
}

// This is true of a fix that's outside the leg's time. Both sides are multiplied by that time.
spec fn is_near_leg(fix: Fix, from: Fix, to: Fix) -> Bool {
  (ms, meters) = (to.ms - from.ms, to.meters - from.meters)
  off = (fix.meters - from.meters) * ms - meters * (fix.ms - from.ms)
  not (from.ms < fix.ms <= to.ms) or -4 * ms <= off <= 4 * ms
}

spec fn allows(fix: Fix, from: Fix, slowest: Int, fastest: Int) -> Bool {
  (ms, meters) = (fix.ms - from.ms, fix.meters - from.meters)
  ms <= 0 or (meters - 4) * speed_ms <= slowest * ms and fastest * ms <= (meters + 4) * speed_ms
}

proof fn stretching_is_allowed(fix: Fix, from: Fix, to: Fix, slowest: Int, fastest: Int) {
  spec (ms, meters) = (to.ms - from.ms, to.meters - from.meters)
  claim if allows(fix, from, slowest, fastest)
      and slowest * ms <= meters * speed_ms <= fastest * ms {
    is_near_leg(fix, from, to)
  }

  spec (fix_ms, fix_meters) = (fix.ms - from.ms, fix.meters - from.meters)
  speeds_are_ordered(fix_meters - 4, fix_ms, slowest, meters, ms)
  speeds_are_ordered(meters, ms, fastest, fix_meters + 4, fix_ms)
}

// If a speed lies between those of two legs, the first is no faster than the second.
proof fn speeds_are_ordered(meters: Int, ms: Int, speed: Int, other_meters: Int, other_ms: Int) {
  spec is_between = meters * speed_ms <= speed * ms and speed * other_ms <= other_meters * speed_ms
  claim if ms > 0 and other_ms > 0 and is_between { meters * other_ms <= other_meters * ms }
}
