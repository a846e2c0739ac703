// These compare the canvas with that of a browser that sails the same voyage with no rival.
import test_tabs { TestColor }
import ../escort { Escort }
import ../helpers { keep, open_title }
import ../rules/lookout { outlook_for }
import ../rules/pilot { should_seal }
import ../rules/recording { Recording }
import ../rules/sailors { Script, sail }
import ../rules/sea { Sea }
import ../rules/voyage { Voyage }
import ./camera { Framing }
import ./picture { Picture, on_rim, rect_of }

// The player sails by `script`, against a best that was sailed by `best`.
fn start_race(script: Script, best: Script) -> Escort {
  (racing, alone) = (open_title("/?sea=7"), open_title("/?sea=7", browser: "alone"))
  keep(racing, [best.sail()])
  for tab in [racing, alone] { tab.click("Set sail") }
  rival = Rival(Recording(best.sail()), :own)
  Escort.beside([racing, alone], sailor: :scripted(script), rival: rival)
}

fn rival_in(race: Escort) -> Rival { race.rival else panic("a race has a rival") }

// Returns the pictures with the rival and without.
fn both_at(edit race: Escort, ms: Int, width: Int = 780, height: Int = 900) -> (Picture, Picture) {
  racing = race.look_at(ms, width: width, height: height)
  (racing, Picture(race.tabs[1], race.voyage, race.framing))
}

fn on_rival(race: Escort, place: Point) -> Point {
  rival = rival_in(race)
  rival.grip_at() + place.turned(rival.pose.tilt)
}

fn difference(pictures: (Picture, Picture), place: Point) -> Int {
  (one, other) = (pictures.0.color_in_world(place), pictures.1.color_in_world(place))
  (one.r - other.r).abs() + (one.g - other.g).abs() + (one.b - other.b).abs()
}

fn is_pale(color: TestColor) -> Bool { color.r > 120 and color.g > 160 and color.g > color.r }

// Returns the arrow's angle, and how far across the window it is.
fn arrow_at(edit race: Escort, ms: Int, width: Int = 780, height: Int = 900) -> (F64, F64)? {
  pictures = both_at(edit race, ms, width: width, height: height)
  camera = pictures.0.camera
  arrow = try arrow_to(rival_in(race), camera, rect_of(race.tabs[0], ".stage"))
  expect is_pale(pictures.0.color_in_world(arrow.place))
  expect not is_pale(pictures.1.color_in_world(arrow.place))
  (arrow.angle, ((arrow.place.x - camera.left) * camera.scale).round())
}

const shell = Point { x: -300.0, y: -620.0 }

test "a rival that trails is drawn astern with the raft that it had, and then an arrow points there"
    with test_tabs {
  set_time_limit(3m)
  var race = start_race(:one_early_hold, :idle)
  expect arrow_at(edit race, 18_900) is none
  at_half = both_at(edit race, 19_000)
  expect rival_in(race).grip_at().x.is_near(-970.0, 30.0)
  expect is_pale(at_half.0.color_in_world(on_rival(race, shell)))

  // Its bubble of radius 200 pops at 37.7 seconds.
  before = both_at(edit race, 37_600, width: 1280, height: 720)
  circles = rival_in(race).raft()
  expect circles.size == 5
  for circle in circles {
    expect difference(before, on_rival(race, center_of(circle))) > 25
  }

  after = both_at(edit race, 37_800, width: 1280, height: 720)
  expect circles.filter(it => difference(after, on_rival(race, center_of(it))) < 12) == [circles[4]]

  expect arrow_at(edit race, 44_000, width: 320, height: 568) == (pi, 24.0)
  expect arrow_at(edit race, 44_100, width: 568, height: 320) == (pi, 216.0)
}

test "an arrow points down to a rival that was lost within sight" with test_tabs {
  set_time_limit(3m)
  var race = start_race(:three_late_holds, :one_early_hold)
  expect arrow_at(edit race, 54_000, width: 1280, height: 720) is none
  expect arrow_at(edit race, 58_000, width: 1280, height: 720)?.0 == -pi / 2.0
}

test "an arrow points ahead to a rival that leads by far" with test_tabs {
  set_time_limit(3m)
  var race = start_race(:idle, :three_late_holds)
  expect arrow_at(edit race, 43_000) == (0.0, 756.0)
}

test "a rival that's right behind my snail, raft, ring and warnings changes none of them"
    with test_tabs {
  set_time_limit(3m)
  var race = start_race(:three_late_holds, :one_early_hold)
  race.sail_until(32_600)
  race.hold()
  pictures = both_at(edit race, 33_800)
  ring = race.voyage.next_berth() else panic("the foot has air")
  expect rival_in(race).lead.abs() < 200.0 and not outlook_for(race.voyage).thin.is_empty()

  var places: List<Point> = [Point {}, shell, Point { x: 250.0, y: -480.0 }]
  for circle in race.voyage.raft.circles() + [ring] {
    places.push(center_of(circle))
    for hour in 0..12 {
      places.push(on_rim(circle, F64(hour) * tau / 12.0, out: -14.0))
    }
  }

  for place in places { expect difference(pictures, pictures.0.in_world(place)) <= 6 }
  expect rival_in(race).raft().any(it => difference(pictures, on_rival(race, center_of(it))) > 25)
}

// The stage is anywhere in the window, and may be much smaller than any real one.
test "a rival within half a kilometer is on the stage, with no arrow, and else an arrow points to it" (
  seed: u16,
  greed: u8,
  insets: (u8, u8),
) {
  set_time_limit(2m)
  window = Rect { x: 0.0, y: 0.0, width: 568.0, height: 568.0 }
  stage = Rect { x: F64(insets.0), y: F64(insets.1), width: 300.0, height: 300.0 }
  var voyage = Voyage(Sea { seed }), framing = Framing {}
  var rival = Rival(Recording(sail(seed, [100], should_seal)), :own)
  while voyage.ending() is none and voyage.ms < rival.recording.end().ms - 8000 {
    voyage.hold()
    _ = voyage.advance(100)
    framing.follow(voyage, 100)
    rival.keep_up_with(voyage)
    camera = framing.camera(voyage, window, stage)
    arrow = arrow_to(rival, camera, stage)
    across = (rival.grip_at().x - camera.left) * camera.scale
    if rival.lead.abs() <= 500.0 { expect arrow is none and 0.0 < across - stage.x < 300.0 }
    if across < 0.0 { expect rival.lead > 0.0 and arrow?.angle == pi }
    if across > 568.0 { expect rival.lead < 0.0 and arrow?.angle == 0.0 }
    if voyage.foot.air >= 150 + 5 * Int(greed) or should_seal(voyage) { _ = voyage.release() }
  }
}
