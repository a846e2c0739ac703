// On this sea, the snail seals one bubble of radius 293. That pops first, three of the five that it
// set out with follow, and it sinks after 53.9 seconds and 3,463 meters.
import test_tabs { BrowserTab, becomes_true, css, open_tab, wait }
import ../escort { Escort }
import ../helpers { open_chart, raft_size, sail_to_chart, set_sail, shrink, wait_for_first_crest }
import ../rules/circle { Circle }
import ../rules/hull { lift_of }
import ../rules/point { Point }
import ../rules/voyage { weight_at }
import ../words

with test_tabs

fn open_wide_chart() -> BrowserTab { open_chart(:held_from_launch, width: 1100, height: 800) }

fn caption(tab: BrowserTab) -> List<Text> { tab.texts(css(".caption h2, .caption p")) }

test "the chart gives the voyage's totals, and draws every raft" {
  set_time_limit(2m)
  tab = open_wide_chart()
  expect tab.texts(css("h1")) == ["3.5 km sailed"]
  expect tab.is_visible("The raft gave out, and the snail sank in the trade wind.")
  expect tab.is_visible("It met nobody. Something is waiting at 6 km.")
  expect tab.texts(css(".totals dd")) == ["0:53", "1", "4", "0", "6", "3.5 km"]
  expect tab.texts(css(".gallery small"))
    == ["0.0 km", "0.1 km", "2.4 km", "2.9 km", "3.0 km", "3.2 km"]
  sizes = List.filled_by(6, at => tab.count(css(".gallery li:nth-child({at + 1}) .bubble")))
  expect sizes == [5, 6, 5, 4, 3, 2]
  expect tab.count(css(".gallery .new")) == 1 and tab.count(css(".gallery .popped")) == 4
}

test "a voyage whose raft broke is charted with what drifted off, and what it met" {
  set_time_limit(2m)
  tab = open_tab("/?sea=46")
  sail_to_chart(tab, :six_early_one_late)
  expect tab.texts(css(".totals dd"))[1..4] == ["5", "5", "3"]
  expect tab.is_visible("It met by-the-wind sailors. Something is waiting at 18 km.")
  expect caption(tab)[..2] == ["Raft 6 of 11", "0:31 · 3.4 km · 10 bubbles"]
  tab.click("Raft 11")
  expect caption(tab) == [
    "Raft 11 of 11",
    "0:46 · 6.3 km · 2 bubbles",
    "A middling bubble popped, and 2 drifted off.",
  ]
}

test "a raft can be chosen from the gallery or with the slider" {
  set_time_limit(2m)
  tab = open_wide_chart()
  expect caption(tab) == ["Raft 2 of 6", "0:01 · 0.1 km · 6 bubbles", "A large bubble was sealed."]
  drawn = ["cx", "cy", "r"].map(name => tab.attribute(css(".inspector .new"), name) else "")
  expect drawn == ["158", "-827", "293"]

  tab.click("Raft 4")
  expect caption(tab) == ["Raft 4 of 6", "0:37 · 2.9 km · 4 bubbles", "A middling bubble popped."]
  expect tab.attribute(css(".inspector .popped"), "r") == "200"

  tab.press_in("Raft", "home")
  expect caption(tab)[2] == "The raft that the snail set out with."
  expect tab.attribute("Raft 1", "aria-pressed") == "true"
}

test "a late press leaves the chart up, and Sail again starts afresh" {
  set_time_limit(2m)
  tab = open_wide_chart()
  tab.press("space")
  tab.press("p")
  expect tab.count(css(".chart")) == 1
  tab.click("Sail again")
  expect raft_size(tab) == 5 and tab.is_visible("0.0 km") and tab.is_visible("3:00 to go")
  wait(1500ms)
  expect tab.is_visible("2:59 to go")
}

test "a space bar that's still held from the sea doesn't scroll the distance out of sight" {
  set_time_limit(2m)
  tab = set_sail(frames_a_second: 10)
  shrink(tab)
  tab.key_down("space")
  expect becomes_true(90s, () => tab.count(css(".chart")) == 1)
  top = tab.bounding_box(css("h1")).y
  for _ in 0..5 { tab.key_repeat("space") }
  wait(1s)
  expect tab.bounding_box(css("h1")).y == top
}

test "a snail that's lost with its foot held says Sunk, and the next one's first press works" {
  set_time_limit(2m)
  tab = set_sail(frames_a_second: 10)
  shrink(tab)
  tab.key_down("space")
  wait(54s)
  expect tab.texts(css(".curtain")) == ["Sunk"]
  tab.key_up("space")
  wait(2s)
  tab.click("Sail again")
  tab.key_down("space")
  wait_for_first_crest()
  tab.key_up("space")
  expect raft_size(tab) == 6
}

test "the line follows the voyage's track, and a click on it picks the nearest raft" {
  set_time_limit(2m)
  tab = open_wide_chart()
  expect tab.texts(css(".bands span")) == ["Dawn", "Trade wind"]
  expect tab.texts(css(".gridline span")) == ["0 km", "1 km", "2 km", "3 km", "4 km", "5 km"]

  // The chart is 60 seconds wide and 5 km high, and is measured in percent from the top left.
  expect tab.attribute(css("polyline"), "points")
    == "0,100 2.73,98.34 23.73,77.18 45.73,55.56 50.43,51.08 54.57,48.58 60.03,44.36 62.47,42.5 "
      + "68.97,38.84 77.6,35.16 89.87,30.74"

  plot = tab.bounding_box(css(".plot"))
  tab.point_at(css(".plot"), plot.width * 0.67, 20.0)
  tab.pointer_down()
  tab.pointer_up()
  expect caption(tab)[0] == "Raft 5 of 6"
  ring = tab.bounding_box(css(".chosen"))
  expect (ring.x + 10.0 - plot.x).is_near(plot.width * 0.684, 1.0)
  expect (ring.y + 10.0 - plot.y).is_near(plot.height * 0.3909, 1.0)
}

// How far under the waterline a raft's picture has the top of the grip, and then of each bubble.
fn depths_drawn(tab: BrowserTab, raft: Int) -> List<F64> {
  picture = ".gallery li:nth-child({raft})"
  waterline = -figure(tab, "{picture} .water", "y")
  lean = -figure(tab, "{picture} g", "transform").to_radians()
  var depths: List<F64> = [waterline - figure(tab, "{picture} circle.flesh", "r")]
  for at in 1..=tab.count(css("{picture} .bubble")) {
    bubble = "{picture} :nth-child({at} of .bubble)"
    center = Point { x: figure(tab, bubble, "cx"), y: -figure(tab, bubble, "cy") }
    depths.push(waterline - center.turned(lean).y - figure(tab, bubble, "r"))
  }

  depths
}

fn figure(tab: BrowserTab, selector: Str, name: Str) -> F64 {
  text = tab.attribute(css(selector), name) else panic("{selector} has no {name}")
  text.replace("rotate(", "").replace(")", "").to_float() else panic("{text} isn't a number")
}

test "a snail with no bubbles is charted under water, and its first raft afloat" {
  set_time_limit(2m)
  tab = set_sail(frames_a_second: 10)
  shrink(tab)
  for (idle, held) in [(4s, 1500ms), (33_500ms, 1s)] {
    wait(idle)
    tab.key_down("space")
    wait(held)
    tab.key_up("space")
  }

  wait(41s)
  expect tab.texts(css("h1")) == ["3.9 km sailed"] and tab.count(css(".gallery li")) == 8
  expect depths_drawn(tab, 1).map(depth => depth.round())
    == [-25.0, -131.0, 8.0, -355.0, -212.0, -381.0]
  expect depths_drawn(tab, 8) is [grip] and grip > 0.0
}

// These holds leave rafts of one, two and three bubbles that are too small, and lean either way.
test "just the rafts that can't bear the snail are charted wholly under water" {
  set_time_limit(2m)
  (hold_ms, rest_ms) = each((1000, 11_000), (2000, 13_000))
  var escort = Escort()
  while escort.voyage.ending() is none {
    escort.hold()
    escort.sail_until(escort.voyage.ms + hold_ms)
    _ = escort.release()
    escort.sail_until(escort.voyage.ms + rest_ms)
  }

  escort.finish()
  (tab, voyage) = (escort.tabs[0], escort.voyage)
  are_too_small = voyage.log.map(entry => entry.circles.sum(lift_of) < weight_at(entry.ms))
  expect are_too_small.count(is_too_small => is_too_small) == 2
  for at, is_too_small in are_too_small {
    // A rim is under water only if its line is too, which is up to 40 units wide.
    expect depths_drawn(tab, at + 1).all(depth => depth > 20.0) == is_too_small
  }
}

test "a voyage that lasts until dawn is charted in full, and fits a phone" {
  set_time_limit(4m)
  var escort = Escort(sailor: :pilot)
  escort.finish()
  (tab, voyage) = (escort.tabs[0], escort.voyage)
  tab.resize(1100, 800)
  expect tab.is_visible("The snail sailed a day and a night, and saw the dawn.")
  expect tab.texts(css("h1")) == ["{words.kilometers(voyage.meters)} sailed"]
  expect tab.count(css(".gallery li")) == voyage.log.size
    and tab.count(css(".dot")) == voyage.log.size
  expect tab.count(css(".gallery .bubble")) == voyage.log.sum(entry => entry.circles.size)

  adrift = voyage.log.sum(entry => entry.adrift().size)
  expect adrift > 0 and tab.count(css(".gallery .adrift")) == adrift
  expect tab.texts(css(".totals dd"))[3] == "{adrift}"

  // A raft that broke has a dot of its own kind, and each of its bubbles is drawn where it was.
  expect tab.count(css(".dot.broken")) == voyage.log.count(entry => entry.adrift().size > 0)
  at = voyage.log.find_where(entry => entry.adrift().size > 1) else panic("no raft broke")
  expect circles_drawn(tab, at + 1, ".bubble") == voyage.log[at].circles
  expect circles_drawn(tab, at + 1, ".adrift") == voyage.log[at].adrift()
  expect voyage.log[at].change is :popped(popped, _)
    and circles_drawn(tab, at + 1, ".popped") == [popped]

  tab.resize(360, 740)
  expect not tab.overflows_horizontally(css(".chart"))
}

fn circles_drawn(tab: BrowserTab, raft: Int, kind: Str) -> List<Circle> {
  picture = ".gallery li:nth-child({raft})"
  List.filled_by(tab.count(css("{picture} {kind}")), at => {
    disc = "{picture} :nth-child({at + 1} of {kind})"
    Circle {
      x: figure(tab, disc, "cx").to_int_clamped(),
      y: (-figure(tab, disc, "cy")).to_int_clamped(),
      radius: figure(tab, disc, "r").to_int_clamped(),
    }
  })
}
