// These see where the snail, its raft and the ring are on the screen, and what lies over them.
import test_tabs { BoundingBox, BrowserTab, css, wait }
import ../coach { advice_for }
import ../escort { Escort }
import ../helpers { is_inside, set_sail }
import ../rules/circle { grip }
import ../rules/point { Point }
import ../rules/names { name_in }
import ../rules/packing { Signed, pack }
import ../rules/recording { Recording }
import ../rules/sailors { Sailor, Script }
import ../rules/sea { Sea }
import ./picture { Picture, rect_of }

fn bare_view(framing: Framing, width: F64, height: F64) -> Camera {
  window = Rect { x: 0.0, y: 0.0, width, height }
  framing.camera(Voyage(Sea { seed: 7 }), window, window)
}

test "the view grows until it holds a tall, wide raft" {
  circles = [Circle { x: -2200, y: 0, radius: 300 }, Circle { x: 0, y: 2600, radius: 300 }]
  var framing = Framing {}
  expect bare_view(framing, 780.0, 900.0).scale == 0.2
  for _ in 0..80 { framing.grow_around(circles, 100) }
  expect bare_view(framing, 390.0, 800.0).left < -2500.0
  expect bare_view(framing, 1280.0, 720.0).top > 3500.0
}

// Circles in the raft's frame that hold the snail's shell, trunk and head.
const snail_parts = [
  grip,
  Circle { x: -190, y: -630, radius: 350 },
  Circle { x: 0, y: -350, radius: 260 },
  Circle { x: 360, y: -600, radius: 250 },
]

// A square around each part of the snail, each joined bubble and the ring, in pixels.
fn boxes_of(voyage: Voyage, camera: Camera) -> List<BoundingBox> {
  var circles = snail_parts + voyage.raft.circles()
  if voyage.next_berth() is some(ring) { circles.push(ring) }
  var boxes = circles.map(circle => {
    center = voyage.grip_at() + center_of(circle).turned(voyage.pose.tilt)
    box_around(center, F64(circle.radius), camera)
  })

  boxes.push(box_around(voyage.cup_at(), F64(voyage.foot.pocket_radius()) + 50.0, camera))
  boxes
}

fn box_around(center: Point, radius: F64, camera: Camera) -> BoundingBox {
  BoundingBox {
    x: (center.x - radius - camera.left) * camera.scale,
    y: (camera.top - center.y - radius) * camera.scale,
    width: 2.0 * radius * camera.scale,
    height: 2.0 * radius * camera.scale,
  }
}

const panel_selector = ".readings, .day, .controls button, .coach p"

// The page has the same camera as the picture if the shell's deep violet is where this one says.
fn shows_shell(picture: Picture) -> Bool {
  shell = picture.color(Point { x: -150.0, y: -400.0 })
  shell.b > shell.g + 60 and shell.r > shell.g
}

fn expect_clear_view(picture: Picture) {
  expect shows_shell(picture)
  window = picture.tab.bounding_box(css("canvas"))
  panels = picture.tab.bounding_boxes(css(panel_selector))
  for box in boxes_of(picture.voyage, picture.camera) {
    expect is_inside(box, window)
    expect panels.filter(panel => panel.overlaps(box)) == []
  }
}

test "on a phone on its side, a deep snail and both its bubbles are in plain sight" with test_tabs {
  set_time_limit(2m)
  var escort = Escort()
  (width, height) = each((844, 340), (568, 320))
  picture = escort.look_at(52_000, width: width, height: height)
  expect picture.voyage.raft.bubbles.size == 2 and picture.tab.count(css(".coach p")) == 1
  expect_clear_view(picture)
}

test "on a phone on its side, no gauge covers a tall raft or its ring" with test_tabs {
  set_time_limit(3m)
  var escort = Escort(sailor: :whole_crests, sea: 42)
  for ms in 37_000..=45_000 by 100 {
    expect_clear_view(escort.look_at(ms, width: 844, height: 340))
  }
}

// The smallest windows, some common ones, a long slit, and some that are nearly square.
const windows = [
  (568, 320),
  (320, 568),
  (667, 375),
  (390, 844),
  (1600, 320),
  (568, 568),
  (720, 576),
  (722, 577),
  (641, 577),
  (768, 1024),
  (1280, 720),
]

test "from dawn to dawn, nothing covers the snail, a bubble or the ring in any window"
    with test_tabs {
  set_time_limit(6m)
  var escort = Escort(sailor: :whole_crests, sea: 42), looks = 0
  while escort.voyage.ending() is none {
    _ = escort.pass_frame()
    if escort.voyage.ms % 1300 == 0 and escort.voyage.ending() is none {
      (width, height) = windows[looks % windows.size]
      picture = escort.look(width: width, height: height)
      expect_clear_view(picture)

      // On a phone, moving the panels and sliding the view make nearly all the room that's needed.
      usual = min(F64(width) / escort.framing.width, F64(height) / escort.framing.height)
      if min(width, height) < 400 { expect picture.camera.scale > 0.95 * usual }
      looks += 1
    }
  }

  expect escort.voyage.ending() == :saw_dawn
}

// Returns the stage.
fn expect_panels_to_fit(tab: BrowserTab, width: Int, height: Int) -> Rect {
  tab.resize(width, height)
  (window, stage) = (tab.bounding_box(css("canvas")), tab.bounding_box(css(".stage")))
  panels = tab.bounding_boxes(css(panel_selector))
  expect panels.size >= 4 and is_inside(stage, window)
  for at, panel in panels {
    expect is_inside(panel, window) and not panel.overlaps(stage)
    expect not panels[..at].any(other => other.overlaps(panel))
  }

  expect not tab.overflows_horizontally(css(".readings, .gap, .day, .coach p"))
  readings = tab.bounding_boxes(css(".distance, .gauge b, .day p > *"))
  expect readings.size == 5 and readings.all(reading => reading.height >= 14.0)
  rect_of(tab, ".stage")
}

test "whatever the coach says, the panels fit around a stage that stays put" with test_tabs {
  set_time_limit(9m)
  (has_best, friend) = each((false, ""), (true, ""), (true, "W".repeat(24)))
  best = if has_best { Script.idle.sail() } else { none }
  query = if name_in(friend) is some(name) {
    "&challenge={pack(Signed { recording: Recording(Script.idle.sail()), sender: name })}"
  } else {
    ""
  }

  tab = set_sail(frames_a_second: 10, best: best, query: query)
  var escort = Escort.beside([tab], sailor: :pilot)
  var heard = Set<Text>()
  var stages = Map<(Int, Int), Rect>()
  while escort.voyage.ms < 96_000 {
    _ = escort.pass_frame()
    line = advice_for(escort.voyage)?.text else ""
    if heard.has(line) { continue }
    heard.add(line)
    _ = escort.look()
    expect tab.count(css(".readings .gap")) == if best is none { 0 } else { 1 }
    for (width, height) in windows {
      stage = expect_panels_to_fit(tab, width, height)
      expect stage == stages.get_or_insert((width, height), stage)
    }
  }

  // These are the longest lines.
  for start in ["Longer holds", "The dashed ring", "A squall!"] {
    expect any line in heard { line.starts_with(start) }
  }
}

// The player takes some of each wave's air, which builds rafts of many shapes, and may give up and
// sink. The stage is anywhere in the window, and may be much smaller than any real one.
test "however it's sailed, nothing leaves the stage for as long as a second" (
  seed: u16,
  greed: u8,
  effort: u8,
  insets: (u8, u8),
) {
  window = Rect { x: 0.0, y: 0.0, width: 568.0, height: 568.0 }
  (x, y) = (F64(insets.0), F64(insets.1))
  stage = Rect { x, y, width: 300.0, height: 300.0 }
  var voyage = Voyage(Sea { seed }), framing = Framing {}, on_stage_ms = 0
  while voyage.ending() is none {
    if voyage.ms < 180_000 - 700 * Int(effort) { voyage.hold() }
    _ = voyage.advance(100)
    framing.follow(voyage, 100)
    boxes = boxes_of(voyage, framing.camera(voyage, window, stage))
    if boxes.all(box => is_inside(box, BoundingBox { x, y, width: 300.0, height: 300.0 })) {
      on_stage_ms = voyage.ms
    }

    expect voyage.ms - on_stage_ms < 900
    if voyage.foot.air >= 150 + 5 * Int(greed) or Sailor.whole_crests.lets_go(voyage) {
      _ = voyage.release()
    }
  }
}

test "the view doesn't jump when the panels go at the end of a voyage" with test_tabs {
  set_time_limit(2m)
  var escort = Escort()
  picture = escort.look_at(53_100, width: 1280, height: 720)
  stage = rect_of(picture.tab, ".stage")
  _ = escort.pass_frame()
  picture.tab.resize(1280, 720)
  wait(300ms)
  expect picture.tab.is_visible("Sunk") and picture.tab.count(css(".stage")) == 0
  camera = escort.framing.camera(escort.voyage, rect_of(picture.tab, "canvas"), stage)
  expect shows_shell(Picture { tab: picture.tab, voyage: escort.voyage, camera })
}
