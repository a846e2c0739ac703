// Where a new bubble sticks. It rolls the way that the raft is tipped, and stops in the nearest
// nook that it fits, so a small one can plug a gap that a large one would pass by.
import ./circle { Circle, Radius, grip }
import ./point { Point, center_of }

// A bubble is pressed this far into its neighbors, so that rounding never parts them.
const squeeze = 4

// No bubble's center goes lower than this, which leaves room for the snail.
const lowest = -30

// A bubble would rather roll this much further than turn a radian from its heading.
const straying_cost = 650.0

// `heading` is in radians from straight up, and positive toward the front, up to a quarter turn.
pub fn find_berth(circles: [Circle], radius: Radius, heading: F64) -> Circle {
  claim result.radius == radius

  bodies = [grip] + circles
  direction = Point { x: heading.sin(), y: heading.cos() }
  var best = outermost_place(bodies, radius, direction)
  for place in places_to_try(bodies, radius, direction) {
    if cost(place, heading) < cost(best, heading) and is_free(circle_at(place, radius), bodies) {
      best = place
    }
  }

  circle_at(best, radius)
}

// There's always room beyond the bubble that reaches furthest in this direction.
fn outermost_place(bodies: [Circle], radius: Radius, direction: Point) -> Point {
  furthest = bodies.max_by(body => reach_along(body, direction)) else panic("the grip is a body")
  center_of(furthest) + direction * spacing(furthest, radius)
}

fn reach_along(body: Circle, direction: Point) -> F64 {
  F64(body.x) * direction.x + F64(body.y) * direction.y + F64(body.radius)
}

fn places_to_try(bodies: [Circle], radius: Radius, direction: Point) -> List<Point> {
  var places = List<Point>()
  for at, body in bodies {
    places.push(center_of(body) + direction * spacing(body, radius))
    for other in bodies[..at] { places.extend(nooks_between(body, other, radius)) }
  }

  places
}

// The two places where a bubble would touch both of these, if they're near enough together.
fn nooks_between(one: Circle, other: Circle, radius: Radius) -> List<Point> {
  (from_one, from_other) = (spacing(one, radius), spacing(other, radius))
  between = center_of(other) - center_of(one)
  apart = between.length()
  if apart >= from_one + from_other or apart <= (from_one - from_other).abs() { return [] }

  along = (from_one * from_one - from_other * from_other + apart * apart) / (2.0 * apart)
  aside = max(from_one * from_one - along * along, 0.0).sqrt()
  middle = center_of(one) + between * (along / apart)
  offset = Point { x: -between.y, y: between.x } * (aside / apart)
  [middle + offset, middle - offset]
}

fn spacing(body: Circle, radius: Radius) -> F64 { F64(body.radius + radius - squeeze) }

fn cost(place: Point, heading: F64) -> F64 {
  place.length() + straying_cost * (place.x.atan2(place.y) - heading).abs()
}

fn is_free(circle: Circle, bodies: [Circle]) -> Bool {
  circle.y >= lowest and not bodies.any(body => circle.is_within(body, -2 * squeeze))
}

fn circle_at(place: Point, radius: Radius) -> Circle {
  Circle { x: place.x.round().to_int_clamped(), y: place.y.round().to_int_clamped(), radius }
}
