import ./berth { find_berth }

fn bubbles(radius: Int, places: [(Int, Int)]) -> List<Circle> {
  places.map(((x, y)) => Circle { x, y, radius })
}

const wide = bubbles(200, [(-770, 0), (-370, 0), (370, 0), (770, 0)])
const tall = bubbles(200, [(0, 370), (0, 770), (0, 1170), (0, 1570)])

test "a raft sinks until the air under water bears the snail" {
  // Half of the lift is needed, so the row floats half under, and the tower loses two of its four.
  expect trim_of(wide, 80_000).draft.is_near(0.0, 1.0)
  expect trim_of(tall, 80_000).draft.is_near(970.0, 2.0)
  expect trim_of(wide, 120_000).draft > 50.0
}

test "of two rafts with the same bubbles, the tall one sails faster" {
  expect trim_of(tall, 80_000).sail > 1.3 * trim_of(wide, 80_000).sail
}

test "large bubbles outsail the same air in small ones" {
  large = bubbles(400, [(-570, 0), (570, 0)])
  small = bubbles(200, [-1570, -1170, -770, -370, 370, 770, 1170, 1570].map(x => (x, 0)))
  expect trim_of(large, 100_000).sail > 2.0 * trim_of(small, 100_000).sail
}

test "the side with more air rides higher" {
  expect trim_of(wide, 80_000).lean == 0.0
  expect trim_of(wide[1..], 80_000).lean > 0.1
  expect trim_of(wide[..3], 80_000).lean < -0.1
}

test "a raft that can't bear the snail is awash, and catches no wind" {
  // The top of this row is at 200, which is lower than the top of the grip.
  trim = trim_of(wide, 160_001)
  expect trim.draft == 220.0 and trim.sail == 0.0
  expect trim_of(tall, 160_001).draft == 1770.0
  expect trim_of([], 80_000) == Trim { lean: 0.0, draft: 220.0, sail: 0.0 }
}

test "any raft that can't bear the snail is under water, with the grip" (parts: List<(i8, u8)>) {
  var circles = List<Circle>()
  for (heading, size) in parts[..min(parts.size, 12)] {
    circles.push(find_berth(circles, 89 + Int(size), F64(heading) / 82.0))
  }

  trim = trim_of(circles, circles.sum(lift_of) + 1)
  for circle in [grip] + circles {
    expect center_of(circle).turned(trim.lean).y + F64(circle.radius) <= trim.draft
  }
}
