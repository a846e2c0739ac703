// A recorded voyage that sails beside the player's, by that one's clock.
import ./circle { Circle }
import ./hull { can_bear, trim_of }
import ./names { Name }
import ./point { Point }
import ./pose { Buoyancy, Pose }
import ./recording { Recording }
import ./track { whole_meters }
import ./voyage { Voyage, weight_at }

// Half a kilometer is no further from the snail than the camera always keeps in sight. That's why
// this is less than `scenery_units_a_meter` in paint/frame.stet.
const rival_units_a_meter = 2.0

pub type Whose = own | friend(name: Name?)

// `lead` is how many meters the player is ahead. The rival's pose is only for the picture, and
// follows the waves where it's drawn.
pub type Rival {
  pub readonly recording: Recording,
  pub readonly whose: Whose,
  pub readonly ms: Size,
  pub readonly lead: F64,
  pub readonly pose: Pose,
}

pub fn Rival.new(take recording: Recording, whose: Whose) -> Rival {
  trim = trim_of(recording.raft_at(0), weight_at(0))
  Rival { recording, whose, ms: 0, lead: 0.0, pose: Pose(trim) }
}

pub fn Rival.raft(self) -> List<Circle> { @recording.raft_at(@ms) }

// Where it is from the player's snail.
pub fn Rival.grip_at(self) -> Point {
  Point { x: @x(), y: @recording.sea.height_at(@x(), @ms) - @pose.depth }
}

fn Rival.x(self) -> F64 { -@lead * rival_units_a_meter }

// A rival that was lost still has a raft that can't bear it, so it goes on down.
pub fn Rival.keep_up_with(edit self, voyage: Voyage) {
  require voyage.ms >= @ms
  claim @ms == voyage.ms and @recording == old @recording and @whose == old @whose

  ms = voyage.ms - @ms
  @ms = voyage.ms
  @lead = voyage.meters - @recording.meters_at(@ms)

  (circles, weight) = (@raft(), weight_at(@ms))
  buoyancy: Buoyancy = if can_bear(circles, weight) { :afloat } else { :sinking }
  @pose.advance(ms, trim_of(circles, weight), @recording.sea.slope_at(@x(), @ms), buoyancy)
}

// How many whole meters further a finished voyage went than the rival did in all.
pub fn Rival.beaten_by(self, voyage: Voyage) -> Int {
  whole_meters(voyage.meters) - @recording.end().meters
}
