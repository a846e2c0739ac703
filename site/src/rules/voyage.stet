// One voyage, from its launch to the next dawn or the bottom of the sea.
import ./berth { find_berth }
import ./circle { Circle, grip }
import ./foot { Foot, least_air, most_air }
import ./hull { Trim, trim_of }
import ./logbook { Change, Entry }
import ./losses { accounts_for, has_worn_for, is_worn_out, pop_is_accounted_for }
import ./point { Placement, Point }
import ./pose { Buoyancy, Pose, foot_x, least_clearance, sinking_ms }
import ./raft { Bubble, Loss, Raft, circles_of }
import ./sea { Sea }
import ./track { Fix, Track, whole_meters }
import ./wear { lifespan, wear_rate }
import ./weather { voyage_ms, weather_at }

pub const longest_step_ms = 20

// In meters a millisecond: what the current gives, and what each unit of sail adds in a breeze.
const current = 0.03
const sail_speed = 0.016

// The radius and the heading of each bubble that the snail sets out with.
pub const first_bubbles = [(190, -1.3), (150, 1.4), (170, 0.1), (215, -1.5), (200, 1.1)]

pub type Ending = sank | saw_dawn

pub type Voyage {
  pub readonly sea: Sea,
  pub readonly ms: Size,
  pub readonly meters: F64,
  pub readonly raft: Raft,
  pub readonly foot: Foot,
  pub readonly pose: Pose,
  pub readonly trim: Trim,
  pub readonly log: List<Entry>,
  pub readonly track: Track,
  next_id: Int,
}
  // The raft never changes without an entry in the log.
  claim @log.size > 0 and @log[@log.size - 1].circles == @raft.circles()

  // The log starts at the launch, and each later entry gives just what changed.
  claim @log[0].change == :launched and @log[@log.size - 1].ms <= @ms
  claim every at in 1..@log.size { @log[at].follows(@log[at - 1]) }

  // A new bubble gets an id of its own, by which the picture knows which one is rolling.
  claim every bubble in @raft.bubbles { bubble.id < @next_id }

  // Only the passing of time moves the snail, or changes its time spent sinking. So a rescue
  // doesn't clear that.
  claim every pub method except [advance] {
    @ms == old @ms and identical((@pose, @meters), old (@pose, @meters))
  }

  // Nothing that a player does changes the waves.
  claim every pub method { @sea == old @sea }

  // Only a seal or the passing of time changes the raft, the log or the air in the foot.
  claim every pub method except [advance, release] {
    @raft == old @raft and identical(@log, old @log) and @foot.air == old @foot.air
  }

  // Once a voyage is over, nothing changes.
  claim every pub method {
    if old @ending() is not none { identical(self, old self) }
  }

// The snail grows as it goes, to twice its weight.
pub fn weight_at(ms: Int) -> Int { 72_000 + ms * 2 / 5 }

pub fn Voyage.new(sea: Sea) -> Voyage {
  claim result.ms == 0
    and result.pose.sunk_ms == 0
    and result.foot.air == 0
    and result.log.size == 1

  var raft = Raft()
  for id, (radius, heading) in first_bubbles {
    bubble = Bubble { id, circle: find_berth(raft.circles(), radius, heading) }
    if not raft.attach(bubble) { panic("a berth always touches the raft") }
  }

  trim = trim_of(raft.circles(), weight_at(0))
  next_id = first_bubbles.size
  log: List<Entry> = [Entry { ms: 0, meters: 0.0, change: :launched, circles: raft.circles() }]
  Voyage {
    sea,
    ms: 0,
    meters: 0.0,
    raft,
    foot: Foot(),
    pose: Pose(trim),
    trim,
    log,
    track: Track(),
    next_id,
  }
}

pub fn Voyage.ending(self) -> Ending? {
  claim (result == :sank) == (@pose.sunk_ms >= 8000)
  claim (result is none) == (@pose.sunk_ms < 8000 and @ms < 180_000)

  if @pose.sunk_ms >= sinking_ms { return :sank }
  if @ms >= voyage_ms { :saw_dawn } else { none }
}

pub fn Voyage.is_sinking(self) -> Bool {
  claim result == is_too_heavy(self)

  @raft.lift() < weight_at(@ms)
}

// In meters a millisecond.
pub fn Voyage.speed(self) -> F64 { current + sail_speed * weather_at(@ms).wind * @trim.sail }

pub fn Voyage.grip_at(self) -> Point { Point { y: @sea.height_at(0.0, @ms) - @pose.depth } }

pub fn Voyage.placement(self) -> Placement { Placement { grip: @grip_at(), tilt: @pose.tilt } }

// How far the water that's now at x would lift the outstretched foot clear of itself.
pub fn Voyage.clearance_at(self, x: F64) -> F64 {
  clearance = @pose.clearance(@sea.height_at(x, @ms))
  if @is_sinking() { clearance } else { max(clearance, least_clearance(@sea.rise_at(x, @ms))) }
}

// Whether the water at x would lift the foot, which is shown by gilding it.
pub fn Voyage.is_gold_at(self, x: F64) -> Bool {
  // The top of every wave is gold for a snail that's afloat, however deep it hangs.
  claim if not is_too_heavy(self) and @sea.rise_at(x, @ms) >= 0.86 {
    result or @clearance_at(x).is_nan()
  }

  @clearance_at(x) > 0.0
}

pub fn Voyage.cup_at(self) -> Point {
  @pose.cup_at(@sea.height_at(foot_x, @ms), @clearance_at(foot_x), @foot.stretch())
}

// The same place in the raft's frame.
pub fn Voyage.cup_from_grip(self) -> Point { (@cup_at() - @grip_at()).turned(-@pose.tilt) }

pub fn Voyage.is_foot_exposed(self) -> Bool { @cup_at().y > @sea.height_at(foot_x, @ms) }

// How long the bubble will last if the weather and the raft stay as they are.
pub fn Voyage.ms_left(self, bubble: Bubble) -> Int {
  rate = wear_rate(@trim.dry_share(bubble.circle), weather_at(@ms).harshness)
  (lifespan(bubble.circle.radius) - bubble.wear) / rate
}

// Where the air in the foot would stick if it were sealed now.
pub fn Voyage.next_berth(self) -> Circle? {
  if @foot.air < least_air { return none }
  find_berth(@raft.circles(), @foot.pocket_radius(), @pose.heading())
}

pub fn Voyage.hold(edit self) {
  claim if @ending() is none { @foot.is_cupped }

  if @ending() is none { @foot.cup() }
}

// Seals the air in the foot, and returns the bubble that it made.
pub fn Voyage.release(edit self) -> Bubble? {
  claim (result is none) == (old @foot.air < least_air or old @ending() is not none)
  claim if result is some(bubble) { bubble.circle.radius == old @foot.pocket_radius() }
  claim if result is some(bubble) { bubble.circle == old @next_berth() }
  claim if result is some(bubble) { @raft.bubbles == old @raft.bubbles + [bubble] }
  claim if result is none { @raft.bubbles == old @raft.bubbles }
  claim if result is some(bubble) { bubble.wear == 0 and bubble.id == old @next_id }
  claim if @ending() is none { @foot.air == 0 and not @foot.is_cupped }
  claim keeps_entries(old @log, @log)
  claim @log.size == old @log.size + if result is none { 0 } else { 1 }
  claim if result is some(bubble) { @log[@log.size - 1].change == :sealed(bubble.circle) }
  claim if result is not none {
    @log[@log.size - 1].ms == @ms and identical(@log[@log.size - 1].meters, @meters)
  }

  if @ending() is not none { return none }
  radius = try @foot.seal()
  bubble = Bubble { id: @next_id, circle: find_berth(@raft.circles(), radius, @pose.heading()) }
  if not @raft.attach(bubble) { panic("a berth always touches the raft") }
  @next_id += 1
  @log.push(Entry {
    ms: @ms,
    meters: @meters,
    change: :sealed(bubble.circle),
    circles: @raft.circles(),
  })

  bubble
}

// Lets time pass, and returns what popped.
pub fn Voyage.advance(edit self, ms: Size) -> List<Loss> {
  // All of the time passes, unless the dawn comes or the snail is lost.
  claim old @ms <= @ms <= old @ms + ms and (@ms == old @ms + ms or @ending() is not none)
  claim if @ms > old @ms { @ms <= voyage_ms }

  // Time spent sinking adds up, and time afloat pays it back at twice the rate. The snail is lost
  // in the step that brings it to eight seconds.
  claim if is_too_heavy(old self) { @pose.sunk_ms == old @pose.sunk_ms + (@ms - old @ms) }
  claim if not is_too_heavy(self) {
    @pose.sunk_ms == max(old @pose.sunk_ms - 2 * (@ms - old @ms), 0)
  }

  claim old @pose.sunk_ms - 2 * (@ms - old @ms)
    <= @pose.sunk_ms
    <= old @pose.sunk_ms + (@ms - old @ms)
  claim if @ms > old @ms { @pose.sunk_ms < sinking_ms + longest_step_ms }

  // The foot catches or spills air for all of a short frame.
  claim if ms <= 20 { @foot.air == air_after(old self, @ms - old @ms) }

  // A longer frame is a run of such steps, and nothing else moves the snail or changes its air.
  claim before Voyage.step(start, step_ms) { step_ms <= 20 and is_after_steps(start, old self) }
  claim is_after_steps(self, old self)
  claim (@foot.air - old @foot.air).abs() <= @ms - old @ms
  claim @foot.is_cupped == old @foot.is_cupped

  // The losses name just the bubbles that went, and so does the entry that each has in the log.
  claim accounts_for(result, old @raft.bubbles, @raft.bubbles)
  claim keeps_entries(old @log, @log) and @log.size == old @log.size + result.size
  claim names_losses(@log[old @log.size..], result)

  // A bubble only pops when it's worn out, and one that's worn out doesn't stay.
  claim every loss in result { is_worn_out(loss.popped) }
  claim if @ms > old @ms { not @raft.bubbles.any(is_worn_out) }
  claim has_worn_for(@ms - old @ms, result, old @raft.bubbles, @raft.bubbles)

  // A snail whose bubbles can't bear it never rises through the water, however long it's left.
  claim if is_too_heavy(old self) { is_too_heavy(self) and not has_risen(old @pose, @pose) }

  var losses = List<Loss>()
  until = min(@ms + ms, voyage_ms)
  while @ms < until and @ending() is none {
    // The prover can find this by itself, but only after a long search.
    invariant old @ms <= @ms <= max(until, old @ms)

    invariant accounts_for(losses, old @raft.bubbles, @raft.bubbles)
    invariant has_worn_for(@ms - old @ms, losses, old @raft.bubbles, @raft.bubbles)
    invariant if not is_too_heavy(self) {
      @pose.sunk_ms == max(old @pose.sunk_ms - 2 * (@ms - old @ms), 0)
    }

    invariant is_after_steps(self, old self)

    @step(min(until - @ms, longest_step_ms))
    while @pop_worn_bubble() is some(loss) {
      invariant accounts_for(losses, old @raft.bubbles, @raft.bubbles)
      invariant has_worn_for(@ms - old @ms, losses, old @raft.bubbles, @raft.bubbles)
      invariant if not is_too_heavy(self) {
        @pose.sunk_ms == max(old @pose.sunk_ms - 2 * (@ms - old @ms), 0)
      }

      losses.push(loss)
    }
  }

  losses
}

fn Voyage.step(edit self, ms: Size) {
  claim @ms == old @ms + ms and @sea == old @sea and identical(@log, old @log)

  // The snail's time only runs out while the bubbles that are joined to it can't bear its weight.
  claim (@pose.sunk_ms > old @pose.sunk_ms) == (ms > 0 and is_too_heavy(old self))
  claim if is_too_heavy(old self) {
    is_too_heavy(self) and @pose.sunk_ms == old @pose.sunk_ms + ms
  }

  claim if not is_too_heavy(old self) { @pose.sunk_ms == max(old @pose.sunk_ms - 2 * ms, 0) }

  // It only comes up while they can, which leaves out the step in which it outgrows them.
  claim if has_risen(old @pose, @pose) { not is_too_heavy(self) }

  // The foot gains air just when it's cupped, and the place where it's drawn is above the water.
  claim @foot.air == air_after(old self, ms) and @foot.is_cupped == old @foot.is_cupped

  // The trim comes from the bubbles that are still joined to the snail, and from no others.
  claim identical(@trim, trim_of(@raft.circles(), weight_at(@ms)))

  // Only a seal or a pop changes the raft's shape, or its lift.
  claim @raft.circles() == old @raft.circles() and @raft.lift() == old @raft.lift()
  claim accounts_for([], old @raft.bubbles, @raft.bubbles)
  claim has_worn_for(ms, [], old @raft.bubbles, @raft.bubbles)

  was_sinking = @is_sinking()
  is_exposed = @is_foot_exposed()
  @foot.advance(ms, is_exposed)
  @meters += @speed() * F64(ms)
  @ms += ms
  @track.add(Fix { ms: @ms, meters: whole_meters(@meters) })

  trim = trim_of(@raft.circles(), weight_at(@ms))
  harshness = weather_at(@ms).harshness
  @raft.weather(circle => ms * wear_rate(trim.dry_share(circle), harshness))
  @trim = trim
  buoyancy: Buoyancy = if was_sinking {
    :sinking
  } else if @is_sinking() {
    :outgrown
  } else {
    :afloat
  }

  @pose.advance(ms, trim, @sea.slope_at(0.0, @ms), buoyancy)
}

fn Voyage.pop_worn_bubble(edit self) -> Loss? {
  claim is_same_snail(self, old self) and @raft.lift() <= old @raft.lift()
  claim if is_too_heavy(old self) { is_too_heavy(self) }
  claim if result is some(loss) { is_worn_out(loss.popped) }
  claim if result is some(loss) { accounts_for([loss], old @raft.bubbles, @raft.bubbles) }
  claim if result is some(loss) { has_worn_for(0, [loss], old @raft.bubbles, @raft.bubbles) }
  claim if result is none {
    identical(self, old self) and not @raft.bubbles.any(is_worn_out)
  }

  at = try @raft.bubbles.find_where(bubble => bubble.wear >= lifespan(bubble.circle.radius))
  loss = @raft.pop(at)
  proof pop_is_accounted_for(loss, old @raft.bubbles, @raft.bubbles)
  change = Change.popped(loss.popped.circle, loss.adrift.map(bubble => bubble.circle))
  @log.push(Entry { ms: @ms, meters: @meters, change, circles: @raft.circles() })
  prove every drifter in circles_of(loss.adrift) {
    not drifter.touches(grip) and every kept in @raft.circles() { not drifter.touches(kept) }
  }

  prove @log[@log.size - 1].follows(@log[@log.size - 2])
  loss
}

// Whether the bubbles that are joined to the snail can't bear it. Its weight doubles in a voyage.
spec fn is_too_heavy(voyage: Voyage) -> Bool {
  air = voyage.raft.bubbles.sum(bubble => bubble.circle.radius * bubble.circle.radius)
  air < 72_000 + 72_000 * voyage.ms / voyage_ms
}

// The foot fills if it's cupped and the place where it's drawn is above the water, and else spills.
spec fn air_after(voyage: Voyage, ms: Int) -> Int {
  is_above_water = voyage.cup_at().y > voyage.sea.height_at(foot_x, voyage.ms)
  air = voyage.foot.air
  if voyage.foot.is_cupped and is_above_water { min(air + ms, most_air) } else { max(air - ms, 0) }
}

// Whether the snail is as the last step left it, or as it started if there has been none.
spec fn is_after_steps(voyage: Voyage, start: Voyage) -> Bool {
  (not Voyage.step called and is_same_snail(voyage, start))
    or (last Voyage.step(left) returned _ and is_same_snail(voyage, left))
}

spec fn is_same_snail(one: Voyage, other: Voyage) -> Bool {
  identical((one.sea, one.ms, one.pose, one.foot), (other.sea, other.ms, other.pose, other.foot))
}

spec fn names_losses(entries: [Entry], losses: [Loss]) -> Bool {
  entries.size == losses.size and every at, loss in losses {
    entries[at].change is :popped(circle, adrift)
      and circle == loss.popped.circle
      and adrift == circles_of(loss.adrift)
  }
}

spec fn keeps_entries(before: [Entry], after: [Entry]) -> Bool {
  before.size <= after.size and every at in 0..before.size { identical(after[at], before[at]) }
}

// A depth is always a number, but only tests show that, since it comes from sines and exponentials.
spec fn has_risen(before: Pose, after: Pose) -> Bool {
  not (after.depth >= before.depth or after.depth.is_nan())
}
