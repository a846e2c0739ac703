// The raft's geometry. It's in whole numbers, so that whether two bubbles touch has one answer.

// Mucus bridges a gap of up to this much, which is a few pixels on the screen.
const mucus_reach = 20

// A whole voyage's bubbles, laid end to end, would reach less than half this far.
pub type Coordinate = Int where -1_000_000 <= it <= 1_000_000
pub type Radius = Int where 0 <= it <= 1000

// A circle in the raft's own frame. The snail's grip is at the origin, x points ahead and y up.
pub data Circle { x: Coordinate, y: Coordinate, radius: Radius }

// The pad of mucus by which the snail holds on to its raft.
pub const grip = Circle { x: 0, y: 0, radius: 220 }

pub fn Circle.touches(self, other: Circle) -> Bool {
  spec reach = @radius + other.radius + 20
  spec apart_squared = (@x - other.x) * (@x - other.x) + (@y - other.y) * (@y - other.y)
  claim result == (apart_squared <= reach * reach)

  @is_within(other, mucus_reach)
}

// Whether the gap between the two rims is at most `gap`. A negative gap is an overlap.
pub fn Circle.is_within(self, other: Circle, gap: Int) -> Bool {
  (across, up) = (@x - other.x, @y - other.y)
  span = @radius + other.radius + gap
  across * across + up * up <= span * span
}

// Each circle touches the snail's grip or a circle before it.
pub spec fn holds_together(circles: [Circle]) -> Bool {
  every at in 0..circles.size {
    circles[at].touches(grip) or any earlier in 0..at { circles[at].touches(circles[earlier]) }
  }
}

// A join holds both ways.
pub proof fn touching_is_mutual(one: Circle, other: Circle) {
  claim one.touches(other) == other.touches(one)
}

test "circles touch up to the reach of the mucus, and no further" {
  small = Circle { x: 10, y: 20, radius: 100 }
  expect small.touches(Circle { x: 310, y: 420, radius: 380 })
  expect not small.touches(Circle { x: 310, y: 420, radius: 379 })
}
