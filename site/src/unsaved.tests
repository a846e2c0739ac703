// What the player sees when nothing can be saved.
import test_tabs { BrowserTab, css, open_blank_tab, open_tab, wait }
import ./helpers { after_site, gap, offer, open_title, play_to_chart, raft_size, settle }

with test_tabs

const failure = "Your changes couldn't be saved on this device."
const copied = "Link copied. Send it to a friend."

fn sail_to_chart(tab: BrowserTab) {
  tab.click("Set sail")
  play_to_chart(tab, :a)
}

test "after a save has failed, the next voyage has no notice, and a finger at its foot seals" {
  set_time_limit(2m)
  tab = open_blank_tab()
  tab.add_touch_screen()
  tab.visit("/?sea=7")
  settle(tab)
  tab.set_storage_full(true)
  sail_to_chart(tab)
  (width, height, x, y) = each((568, 320, 300.0, 280.0), (320, 568, 160.0, 530.0))
  tab.resize(width, height)
  expect tab.is_visible(failure)
  tab.tap("Sail again")
  wait(400ms)
  tab.finger_down(css("canvas"), x, y)
  wait(1200ms)
  tab.finger_up()
  expect raft_size(tab) == 6 and gap(tab)[1] == "vs. best"
  tab.resize(200, 200)
  wait(50s)
  expect tab.has_text(css(".coach"), "You're sinking") and not tab.is_visible(failure)
}

test "a mute that can't be saved still mutes, with no notice over the sea" {
  tab = open_title("/?sea=7")
  tab.set_storage_full(true)
  tab.click("Set sail")
  wait(1s)
  tab.press("m")
  wait(1s)
  expect tab.attribute("Mute", "aria-pressed") == "true" and not tab.is_visible(failure)
}

test "the chart says that saving failed, clear of the news that a link was copied" {
  set_time_limit(2m)
  tab = open_title("/?sea=7")
  tab.set_storage_full(true)
  sail_to_chart(tab)
  tab.resize(900, 900)
  expect tab.is_visible(failure)
  tab.type("Your name", "Ann")
  tab.click("Challenge a friend")
  expect tab.is_visible(copied)
  expect not tab.bounding_box(css("[role=alert]", showing: failure))
    .overlaps(tab.bounding_box(css(".toast")))
  reader = open_tab(after_site(tab.copied() else panic("nothing was copied")), browser: "reader")
  expect offer(reader) == ["Ann challenges you to beat 2.4 km on Sea 7."]
}
