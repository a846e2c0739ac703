// These see where the snail, its raft and the ring are on the screen, and what lies over them.
import test_tabs { BoundingBox, css }
import ../rules/circle { grip }
import ../rules/point { Point, center_of }
import ../rules/voyage { Voyage }
import ./picture { Escort, Picture }

// Circles in the raft's frame that hold the snail's shell, trunk and head.
const snail_parts = [
  grip,
  Circle { x: -190, y: -630, radius: 350 },
  Circle { x: 0, y: -350, radius: 260 },
  Circle { x: 360, y: -600, radius: 250 },
]

// A square around each part of the snail, each joined bubble and the ring, in pixels.
fn boxes_of(voyage: Voyage, camera: Camera) -> List<BoundingBox> {
  var circles = snail_parts + voyage.raft.circles()
  if voyage.next_berth() is some(ring) { circles.push(ring) }
  var boxes = circles.map(circle => {
    center = voyage.grip_at() + center_of(circle).turned(voyage.pose.tilt)
    box_around(center, F64(circle.radius), camera)
  })

  boxes.push(box_around(voyage.cup_at(), F64(voyage.foot.pocket_radius()) + 50.0, camera))
  boxes
}

fn box_around(center: Point, radius: F64, camera: Camera) -> BoundingBox {
  BoundingBox {
    x: (center.x - radius - camera.left) * camera.scale,
    y: (camera.top - center.y - radius) * camera.scale,
    width: 2.0 * radius * camera.scale,
    height: 2.0 * radius * camera.scale,
  }
}

fn is_inside(box: BoundingBox, outer: BoundingBox) -> Bool {
  outer.x <= box.x <= outer.x + outer.width - box.width
    and outer.y <= box.y <= outer.y + outer.height - box.height
}

fn expect_clear_view(picture: Picture) {
  // The page has the same camera if the shell's deep violet is where this one says.
  shell = picture.color(Point { x: -150.0, y: -400.0 })
  expect shell.b > shell.g + 60 and shell.r > shell.g

  window = picture.tab.bounding_box(css("canvas"))
  panels = picture.tab.bounding_boxes(css(".readings, .day, .controls button, .coach p"))
  for box in boxes_of(picture.voyage, picture.camera) {
    expect is_inside(box, window)
    expect panels.filter(panel => panel.overlaps(box)) == []
  }
}

test "on a phone on its side, a deep snail and both its bubbles are in plain sight" with test_tabs {
  set_time_limit(2m)
  var escort = Escort(style: :idle)
  while escort.voyage.ms < 51_900 { _ = escort.pass_frame() }
  for (width, height) in [(844, 340), (568, 320)] {
    _ = escort.pass_frame()
    picture = escort.look(width: width, height: height)
    expect picture.voyage.raft.bubbles.size == 2 and picture.tab.count(css(".coach p")) == 1
    expect_clear_view(picture)
  }
}

test "on a phone on its side, no gauge covers a tall raft or its ring" with test_tabs {
  set_time_limit(3m)
  var escort = Escort(sea: 42, style: :whole_crests)
  while escort.voyage.ms < 45_000 {
    _ = escort.pass_frame()
    if escort.voyage.ms >= 37_000 { expect_clear_view(escort.look(width: 844, height: 340)) }
  }
}

// The smallest windows, some common ones, a long slit, and some that are nearly square.
const windows = [
  (568, 320),
  (320, 568),
  (667, 375),
  (390, 844),
  (1600, 320),
  (568, 568),
  (720, 576),
  (722, 577),
  (641, 577),
  (768, 1024),
  (1280, 720),
]

test "from dawn to dawn, nothing covers the snail, a bubble or the ring in any window"
    with test_tabs {
  set_time_limit(6m)
  var escort = Escort(sea: 42, style: :whole_crests), looks = 0
  while escort.voyage.ending() is none {
    _ = escort.pass_frame()
    if escort.voyage.ms % 1300 == 0 and escort.voyage.ending() is none {
      (width, height) = windows[looks % windows.size]
      expect_clear_view(escort.look(width: width, height: height))
      looks += 1
    }
  }

  expect escort.voyage.ending() == :saw_dawn
}
