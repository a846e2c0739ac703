import math { pi }

test "the first bubble sticks to the grip, on the side that it rolls to" {
  expect find_berth([], 84, 0.0) == Circle { x: 0, y: 300, radius: 84 }
  expect find_berth([], 84, pi / 2.0) == Circle { x: 300, y: 0, radius: 84 }
  expect find_berth([], 84, -pi / 6.0) == Circle { x: -150, y: 260, radius: 84 }
}

test "a small bubble plugs a gap that a large one passes by" {
  walls = [Circle { x: -330, y: 300, radius: 230 }, Circle { x: 330, y: 300, radius: 230 }]
  expect find_berth(walls, 95, 0.0).touches(grip)
  large = find_berth(walls, 300, 0.0)
  expect not large.touches(grip) and walls.all(wall => large.touches(wall))
}

type Sealed = Int where 89 <= it <= 346
type Degrees = Int where -90 <= it <= 90

test "a berth touches the raft, overlaps nothing and is clear of the snail" (
  bubbles: List<(Sealed, Degrees)>,
) {
  var circles = List<Circle>()
  for (radius, degrees) in bubbles {
    berth = find_berth(circles, radius, F64(degrees).to_radians())
    expect berth.touches(grip) or circles.any(other => berth.touches(other))
    expect ([grip] + circles).all(other => not berth.is_within(other, -8))
    expect berth.y >= -30
    circles.push(berth)
  }
}
