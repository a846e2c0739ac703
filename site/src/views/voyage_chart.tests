// On this sea, the snail seals one bubble of radius 293. That pops first, three of the five that it
// set out with follow, and it sinks after 53.9 seconds and 3,463 meters.
import test_tabs { BrowserTab, css, wait }
import ../helpers { raft_size, sail_to_chart, set_sail }

with test_tabs

fn open_chart() -> BrowserTab {
  tab = set_sail(frames_a_second: 10)
  sail_to_chart(tab)
  tab
}

fn caption(tab: BrowserTab) -> List<Text> { tab.texts(css(".caption h2, .caption p")) }

test "the chart gives the voyage's totals, and draws every raft" {
  set_time_limit(2m)
  tab = open_chart()
  expect tab.texts(css("h1")) == ["3.5 km sailed"]
  expect tab.is_visible("The raft gave out, and the snail sank in the trade wind.")
  expect tab.texts(css(".totals dd")) == ["0:53", "1", "4", "0", "6"]
  expect tab.texts(css(".gallery small"))
    == ["0.0 km", "0.1 km", "2.4 km", "2.9 km", "3.0 km", "3.2 km"]
  sizes = List.filled_by(6, at => tab.count(css(".gallery li:nth-child({at + 1}) .bubble")))
  expect sizes == [5, 6, 5, 4, 3, 2]
  expect tab.count(css(".gallery .new")) == 1 and tab.count(css(".gallery .popped")) == 4
}

test "a raft can be chosen from the gallery or with the slider" {
  set_time_limit(2m)
  tab = open_chart()
  expect caption(tab) == ["Raft 2 of 6", "0:01 · 0.1 km · 6 bubbles", "A large bubble was sealed."]
  drawn = ["cx", "cy", "r"].map(name => tab.attribute(css(".inspector .new"), name) else "")
  expect drawn == ["158", "-827", "293"]

  tab.click("Raft 4")
  expect caption(tab) == ["Raft 4 of 6", "0:37 · 2.9 km · 4 bubbles", "A middling bubble popped."]
  expect tab.attribute(css(".inspector .popped"), "r") == "200"

  tab.press_in("Raft", "home")
  expect caption(tab)[2] == "The raft that the snail set out with."
  expect tab.attribute("Raft 1", "aria-pressed") == "true"
}

test "a late press leaves the chart up, and Sail again starts afresh" {
  set_time_limit(2m)
  tab = open_chart()
  tab.press("space")
  tab.press("p")
  expect tab.count(css(".chart")) == 1
  tab.click("Sail again")
  expect raft_size(tab) == 5 and tab.is_visible("0.0 km") and tab.is_visible("3:00 to go")
  wait(1500ms)
  expect tab.is_visible("2:59 to go")
}
