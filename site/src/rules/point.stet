// A place or a movement in the world, with x pointing ahead and y up.
import ./circle { Circle }

pub data Point { x: F64 = 0.0, y: F64 = 0.0 }
pub Point is vector

pub fn center_of(circle: Circle) -> Point { Point { x: F64(circle.x), y: F64(circle.y) } }

pub fn Point.length(self) -> F64 { (@x * @x + @y * @y).sqrt() }

// Turns the point about the origin. A positive angle raises what's ahead.
pub fn Point.turned(self, angle: F64) -> Point {
  (sin, cos) = (angle.sin(), angle.cos())
  Point { x: @x * cos - @y * sin, y: @x * sin + @y * cos }
}

pub fn Point.toward(self, other: Point, share: F64) -> Point { self + (other - self) * share }

// Where a raft is in the world: its snail's grip, and how far its front is raised.
pub data Placement { grip: Point, tilt: F64 }

// `place` is in the raft's frame.
pub fn Placement.in_world(self, place: Point) -> Point { @grip + place.turned(@tilt) }
