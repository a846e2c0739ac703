// How far a voyage had gone at each moment, kept as a few straight legs so that it fits in a link.

// No leg is more than this many meters from a fix that it stands for.
const tolerance = 4

// Speeds are in meters for this many milliseconds, which is fine enough for whole numbers.
const speed_ms = 1_000_000

// `meters` is rounded down.
pub data Fix { ms: Size, meters: Size }

// The legs go from each of the `corners` to the next. At any speed from `slowest` to `fastest`, the
// last leg would still be near all of its fixes.
pub type Track { pub readonly corners: List<Fix>, slowest: Int, fastest: Int }

pub fn Track.new() -> Track {
  Track { corners: [Fix { ms: 0, meters: 0 }], slowest: 0, fastest: 0 }
}

// Stretches the last leg to the fix if it can, and otherwise starts another.
pub fn Track.add(edit self, fix: Fix) {
  require fix.ms > @corners[@corners.size - 1].ms

  is_stretched = @can_stretch_to(fix)
  if is_stretched { _ = @corners.pop() }
  start = @corners[@corners.size - 1]
  (ms, meters) = (fix.ms - start.ms, fix.meters - start.meters)
  slowest = ((meters - tolerance) * speed_ms).ceil_div(ms)
  fastest = ((meters + tolerance) * speed_ms).floor_div(ms)
  @slowest = if is_stretched { max(@slowest, slowest) } else { slowest }
  @fastest = if is_stretched { min(@fastest, fastest) } else { fastest }
  @corners.push(fix)
}

fn Track.can_stretch_to(self, fix: Fix) -> Bool {
  if @corners.size < 2 { return false }
  start = @corners[@corners.size - 2]
  (ms, meters) = (fix.ms - start.ms, fix.meters - start.meters)
  @slowest * ms <= meters * speed_ms <= @fastest * ms
}

// The distance along these legs at a time. It stops at their end.
pub fn meters_at(corners: [Fix], ms: Size) -> F64 {
  leg = corners.find_where(corner => corner.ms > ms)
    else return F64(corners[corners.size - 1].meters)
  (from, to) = (corners[leg - 1], corners[leg])
  F64(from.meters) + F64((to.meters - from.meters) * (ms - from.ms)) / F64(to.ms - from.ms)
}
