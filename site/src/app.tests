import test_tabs { BrowserTab, TestColor, becomes_true, css, open_blank_tab, open_tab, role, wait }
import ./helpers {
  open_title, play, play_to_chart, raft_size, set_sail, shrink, wait_for_first_crest,
}
import ./rules/sailors { Script }

with test_tabs

test "the pilot builds a raft behind the title, but the player starts afresh" {
  tab = open_tab("/")
  tab.set_frame_rate(10)
  wait(6s)
  expect raft_size(tab) > 5
  tab.press("space")
  expect raft_size(tab) == 5
  expect tab.texts(css(".distance")) == ["0.0 km"] and tab.is_visible("3:00 to go")
}

test "the gauges read the first raft, and follow the day" {
  set_time_limit(2m)
  tab = set_sail(frames_a_second: 10)

  // The squares of the five radii come to 173,725, and the snail weighs 72,000.
  expect tab.texts(css(".gauge b"))[0] == "2.4×"
  expect tab.texts(css(".day b")) == ["Dawn"]
  wait(30_500ms)
  expect tab.texts(css(".gauge b")) == ["2.0×", "2"]

  // The current gives 915 meters, and a sail of about 2 in half a breeze adds about 500.
  expect tab.texts(css(".distance")) == ["1.4 km"]
  expect tab.texts(css(".day b")) == ["Trade wind"] and tab.is_visible("2:30 to go")
}

// The third pop, at 45.1 seconds, leaves bubbles of 190 and 150 under a weight of 90,000.
test "Float warns of a small raft, and falls under 1.0 as the snail starts to sink" {
  set_time_limit(2m)
  tab = set_sail(frames_a_second: 10)
  shrink(tab)
  wait(37s)
  expect tab.texts(css(".gauge b"))[0] == "2.0×" and tab.count(css(".gauge.low")) == 0
  wait(8100ms)
  expect tab.texts(css(".gauge.low b")) == ["1.1×"] and not tab.has_text(css(".coach"), "sinking")
  wait(100ms)
  expect tab.texts(css(".gauge.low b")) == ["0.6×"] and tab.has_text(css(".coach"), "sinking")
}

test "the coach's line follows a snail that's left alone, from its first lesson to the end" {
  set_time_limit(2m)
  tab = set_sail(frames_a_second: 10)
  shrink(tab)
  wait(20s)
  expect tab.texts(css(".coach p:not(.urgent)"))
    == ["Press and hold as a golden crest reaches you."]
  wait(23s)
  expect tab.texts(css(".gauge b"))[0] == "1.1×"
  expect tab.texts(css(".urgent")) == ["You're about to sink! Add air before the red bubbles pop."]
  for time in [4s, 3s] {
    wait(time)
    expect tab.texts(css(".urgent")) == ["You're sinking! Catch all the air that you can."]
  }

  wait(2s)
  expect tab.texts(css(".urgent")) == ["You're sinking, and the air is out of reach."]
}

test "a snail that outgrows its raft starts to sink with no warning from the coach" {
  set_time_limit(2m)
  script = Script.holding([(35_000, 36_000)])
  tab = open_title("/?sea=7")
  tab.click("Set sail")
  play(tab, script, 0, 45_500)
  expect tab.texts(css(".gauge b"))[0] == "1.0×"
  expect tab.texts(css(".coach p")) == ["Press and hold as a golden crest reaches you."]
  wait(500ms)
  expect tab.texts(css(".gauge b"))[0] == "0.9×"
  expect tab.texts(css(".coach p")) == ["You're sinking! Catch all the air that you can."]
  play_to_chart(tab, script, from_ms: 46_000)
  expect tab.texts(css("h1")) == ["2.6 km sailed"]
}

test "slow frames slow the game, and don't skip its waves" {
  tab = set_sail(frames_a_second: 10)
  tab.set_frame_rate(2)
  wait(12_500ms)
  expect tab.is_visible("2:58 to go")
}

test "the space bar cups the foot, and letting go seals one bubble" {
  tab = set_sail()
  expect tab.is_visible("Press and hold as a golden crest reaches you.")
  tab.key_down("space")
  wait_for_first_crest()
  tab.key_repeat("space")
  expect tab.is_visible("Your foot is filling. Let go before the gold has passed.")
  expect raft_size(tab) == 5
  tab.key_up("space")
  expect raft_size(tab) == 6
}

test "the mouse does the same, even if it's let go over a button" {
  tab = set_sail()
  tab.point_at(css("canvas"), 300.0, 700.0)
  tab.pointer_down()
  wait_for_first_crest()
  tab.point_at("Pause", 10.0, 10.0)
  tab.pointer_up()
  expect raft_size(tab) == 6 and not tab.is_visible(role(:dialog))
}

// A test can only click the right button. That no hold of it cups the foot is proved in game.stet.
test "the right button does nothing on a crest" {
  tab = set_sail()
  wait(1s)
  tab.right_click(css("canvas"))
  wait(500ms)
  expect tab.is_visible("Press and hold as a golden crest reaches you.") and raft_size(tab) == 5
}

test "a press that ends under water makes nothing" {
  tab = set_sail()
  tab.key_down("space")
  wait(300ms)
  tab.key_up("space")
  wait_for_first_crest()
  expect raft_size(tab) == 5
}

test "with two fingers down, the foot stays cupped until both have gone" {
  tab = open_blank_tab()
  tab.add_touch_screen()
  tab.visit("/")
  tab.tap("Set sail")
  tab.finger_down(css("canvas"), 100.0, 400.0)
  tab.finger_down(css("canvas"), 200.0, 400.0, finger: 2)
  wait_for_first_crest()
  tab.finger_up()
  expect raft_size(tab) == 5
  tab.cancel_touch()
  expect raft_size(tab) == 6
}

test "a pause seals the air that was caught, and stops the clock" {
  tab = set_sail()
  tab.key_down("space")
  wait_for_first_crest()
  tab.press("p")
  expect tab.is_visible(role(:dialog)) and raft_size(tab) == 6
  wait(5s)
  expect tab.is_visible("2:59 to go")
  tab.press("p")
  wait(2s)
  tab.key_up("space")
  expect tab.is_visible("2:57 to go") and raft_size(tab) == 6
}

test "a key that was let go during a pause works again afterward" {
  tab = set_sail()
  tab.key_down("space")
  tab.click("Pause")
  tab.key_up("space")
  tab.press("escape")
  tab.key_down("space")
  wait_for_first_crest()
  tab.key_up("space")
  expect raft_size(tab) == 6
}

test "holding Escape down leaves the game paused" {
  tab = set_sail()
  tab.key_down("escape")
  tab.key_repeat("escape")
  tab.key_up("escape")
  expect tab.is_visible(role(:dialog))
}

test "letting go of the space bar doesn't end a pause that began while it was held" {
  tab = set_sail()
  tab.key_down("space")
  tab.click("Pause")
  tab.key_repeat("space")
  tab.key_up("space")
  expect tab.is_visible(role(:dialog))
}

test "no key that's held from before a pause does any more, however the pause began" {
  set_time_limit(2m)
  (key, is_by_leaving) = (each("space", "enter", "escape", "p", "m"), each(false, true))
  tab = set_sail()
  tab.key_down(key)
  if is_by_leaving {
    tab.hide()
    tab.show()
  } else if not tab.is_visible(role(:dialog)) {
    tab.click("Pause")
  }

  for _ in 0..3 {
    tab.key_repeat(key)
    expect tab.is_visible(role(:dialog)) and is_muted(tab) == (key == "m")
  }

  tab.key_up(key)
  expect tab.is_visible(role(:dialog))

  // A fresh press still works the button that has the focus.
  tab.press("space")
  expect not tab.is_visible(role(:dialog))
}

test "leaving the tab pauses, and Start over begins again" {
  tab = set_sail()
  wait(2500ms)
  tab.hide()
  tab.show()
  expect tab.is_visible(role(:dialog)) and tab.is_visible("2:58 to go")
  tab.click("Start over")
  expect tab.is_visible("3:00 to go") and not tab.is_visible(role(:dialog))
}

test "the game pauses when its window loses the focus but stays in sight" {
  tab = set_sail()
  wait(100ms)

  // Pause is the last control, so Tab goes from there to the browser's own.
  tab.focus("Pause")
  expect not tab.is_visible(role(:dialog))
  tab.press("tab")
  expect becomes_true(1s, () => tab.is_visible(role(:dialog)))
}

test "the space bar still works the foot after the Pause button has had the focus" {
  tab = set_sail()
  tab.click("Pause")
  tab.press("escape")
  tab.key_down("space")
  wait_for_first_crest()
  tab.key_up("space")
  expect raft_size(tab) == 6 and not tab.is_visible(role(:dialog))
}

test "the key for printing doesn't end a pause" {
  tab = set_sail()
  tab.press("p")
  tab.press("ctrl+p")
  expect tab.is_visible(role(:dialog))
}

test "M mutes during a pause" {
  tab = set_sail()
  tab.press("p")
  tab.press("m")
  expect is_muted(tab)
}

test "a key pauses just if it ends a pause, and mutes in a pause just if it does at sea" {
  set_time_limit(2m)
  chord = each("", "shift+", "ctrl+", "alt+", "meta+") + each("p", "m", "x")
  tab = set_sail()
  tab.press(chord)
  (pauses, mutes) = (tab.is_visible(role(:dialog)), is_muted(tab))
  expect pauses == (chord == "p") and mutes == (chord == "m")

  if not pauses { tab.click("Pause") }
  tab.press(chord)
  expect tab.is_visible(role(:dialog)) == not pauses and not is_muted(tab)
}

fn is_muted(tab: BrowserTab) -> Bool { tab.attribute("Mute", "aria-pressed") == "true" }

test "random clicks and keys never break the page" {
  set_time_limit(2m)
  tab = set_sail(frames_a_second: 10)
  tab.resize(400, 400)
  tab.run_random_steps(60)
  expect tab.count(css("canvas")) == 1
}

test "the gauges and the buttons fit side by side on a small phone" {
  tab = set_sail()
  tab.resize(340, 640)
  boxes = [".readings", ".day", ".controls"].map(part => tab.bounding_box(css(part)))
  expect boxes.all(box => box.x >= 0.0 and box.x + box.width <= 340.0)
  expect not boxes[0].overlaps(boxes[1]) and not boxes[1].overlaps(boxes[2])
  expect not tab.overflows_horizontally(css(".day"))
}

test "an address with an odd name for its sea still opens" {
  tab = open_tab(each("/?sea=kraken", "/?sea=-1", "/?sea=65536"))
  tab.click("Set sail")
  expect raft_size(tab) == 5
}

// The colors on a slant across the snail and the waves ahead. Every sea starts much alike, so this
// looks after a few of them.
fn waves_at(address: Str) -> List<TestColor> {
  tab = open_title(address)
  tab.click("Set sail")
  wait(4900ms)
  tab.resize(780, 900)
  wait(100ms)
  colors = List.filled_by(25, at => {
    tab.color_at(css("canvas"), 270.0 + 20.0 * F64(at), 600.0 - 7.0 * F64(at))
  })

  tab.close()
  colors
}

test "two friends who name a sea by its date get the same waves" {
  expect waves_at("/?sea=20270109") == waves_at("/?sea=20270109")
}

test "any name for a sea gives waves of its own, and the same ones each time" {
  set_time_limit(2m)
  name = each("42", "65535", "65536", "-1", "4.2", "99999999999999999999", "kraken", "%E6%B5%B7")
  waves = waves_at("/?sea={name}")
  expect waves == waves_at("/?sea={name}") and waves != waves_at("/?sea={name}1")
}

test "an address that names no sea gives new waves each time" {
  expect waves_at("/") != waves_at("/")
}
