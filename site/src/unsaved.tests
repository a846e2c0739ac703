// What the player sees when nothing can be saved.
import test_tabs { BrowserTab, css, open_blank_tab, open_tab, wait }
import ./helpers {
  copied_address, gap, is_inside, keep, offer, open_title, play_to_chart, raft_size, sail_to_chart,
  seas_listed, shrink, verdict,
}
import ./rules/sailors { Script }

with test_tabs

const failure = "Your changes couldn't be saved on this device."
const copied = "Link copied. Send it to a friend."

test "after a save has failed, the next voyage has no notice, and a finger at its foot seals" {
  set_time_limit(2m)
  tab = open_blank_tab()
  tab.add_touch_screen()
  tab.visit("/?sea=7")
  tab.set_storage_full(true)
  sail_to_chart(tab, :idle)
  (width, height, x, y) = each((568, 320, 300.0, 280.0), (320, 568, 160.0, 530.0))
  tab.resize(width, height)
  expect tab.is_visible(failure)
  tab.tap("Sail again")
  wait(400ms)
  tab.finger_down(css("canvas"), x, y)
  wait(1200ms)
  tab.finger_up()
  expect raft_size(tab) == 6 and gap(tab)[1] == "vs. best"
  shrink(tab)
  wait(50s)
  expect tab.has_text(css(".coach"), "You're sinking") and not tab.is_visible(failure)
}

test "a mute that can't be saved still mutes, with no notice over the sea" {
  tab = open_title("/?sea=7")
  tab.set_storage_full(true)
  tab.click("Set sail")
  wait(1s)
  tab.press("m")
  wait(1s)
  expect tab.attribute("Mute", "aria-pressed") == "true" and not tab.is_visible(failure)
}

test "the chart says that saving failed, clear of the news that a link was copied" {
  set_time_limit(2m)
  tab = open_title("/?sea=7")
  tab.set_storage_full(true)
  sail_to_chart(tab, :idle)
  tab.resize(900, 900)
  expect tab.is_visible(failure)
  tab.type("Your name", "Ann")
  tab.click("Challenge a friend")
  expect tab.is_visible(copied)
  expect not tab.bounding_box(css("[role=alert]", showing: failure))
    .overlaps(tab.bounding_box(css(".toast")))
  reader = open_tab(copied_address(tab), browser: "reader")
  expect offer(reader) == ["Ann challenges you to beat 2.4 km on Sea 7."]
}

test "once there's room again, the next best is saved and the chart says nothing of a failure" {
  set_time_limit(2m)
  tab = open_title("/?sea=7")
  tab.set_storage_full(true)
  sail_to_chart(tab, :idle)
  expect tab.is_visible(failure)
  tab.set_storage_full(false)
  tab.click("Sail again")
  play_to_chart(tab, :one_early_hold)
  expect verdict(tab)[0] == "You won by 0.9 km." and not tab.is_visible(failure)
  tab.reload()
  expect seas_listed(tab) == ["Sea 7 3.3 km"]
}

// One browser can save nothing, another all but the name, and the third everything.
test "whichever save fails, the sea is just as if it had worked, and only the chart tells of it" {
  set_time_limit(4m)
  tabs = ["full", "fills", "working"].map(browser => open_title("/?sea=7", browser: browser))
  tabs[0].set_storage_full(true)
  for key in ["m", "enter", "m", "p", "m", "p"] {
    for tab in tabs { tab.press(key) }
    expect_same_screens(tabs)
  }

  while tabs[2].count(css(".chart")) == 0 {
    expect_same_screens(tabs)
    wait(5s)
  }

  expect tabs.map(tab => tab.is_visible(failure)) == [true, false, false]
  tabs[1].set_storage_full(true)
  for tab in tabs { tab.type("Your name", "Ann") }
  expect tabs.map(tab => tab.is_visible(failure)) == [true, true, false]
  for tab in tabs { tab.press_in("Sail again", "enter") }
  wait(1s)
  expect gap(tabs[0]) == ["Level", "vs. best"]
  expect_same_screens(tabs)
}

fn expect_same_screens(tabs: [BrowserTab]) {
  for tab in tabs[1..] { expect tab.screen() == tabs[0].screen() }
}

test "in any window, the failed save can be read whole however many links have been copied" {
  set_time_limit(2m)
  tab = open_title("/?sea=7")
  keep(tab, [Script.three_late_holds.sail()])
  tab.set_storage_full(true)
  sail_to_chart(tab, :idle)
  for (width, height) in [(568, 320), (320, 568), (667, 375), (900, 900), (1600, 320)] {
    tab.resize(width, height)
    for _ in 0..3 { tab.press_in("Your name", "enter") }
    wait(500ms)
    boxes =
      tab.bounding_boxes(css("[role=alert]", showing: failure)) + tab.bounding_boxes(css(".toast"))
    expect boxes.size == 4
    for at, box in boxes {
      expect is_inside(box, tab.bounding_box(css("main")))
      expect not boxes[..at].any(other => other.overlaps(box))
    }
  }
}
