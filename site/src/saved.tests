import test_tabs { css, open_tab }
import ./helpers { sail_to_chart, set_sail }

with test_tabs

test "a longer voyage becomes the best, and is remembered" {
  set_time_limit(2m)
  tab = set_sail(frames_a_second: 10)
  tab.store(:local, "bubble-raft", `{"best_meters": 3400}`)
  sail_to_chart(tab)
  expect tab.texts(css(".best > *")) == ["A new best!", "3.5 km"]
  tab.reload()
  expect tab.is_visible("Your best is 3.5 km.")
}

test "a shorter voyage leaves the best as it was" {
  set_time_limit(2m)
  tab = set_sail(frames_a_second: 10)
  tab.store(:local, "bubble-raft", `{"best_meters": 41200}`)
  sail_to_chart(tab)
  expect tab.texts(css(".best > *")) == ["Your best", "41.2 km"]
}

test "the game can be played with damaged or full storage" {
  set_time_limit(2m)
  tab = set_sail(frames_a_second: 10)
  tab.store(:local, "bubble-raft", "not json")
  tab.set_storage_full(true)
  sail_to_chart(tab)
  expect tab.texts(css("h1")) == ["3.5 km sailed"]
}

test "muting is remembered, and the key undoes it" {
  tab = open_tab("/")
  tab.click("Set sail")
  tab.click("Mute")
  tab.reload()
  tab.click("Set sail")
  expect tab.attribute("Mute", "aria-pressed") == "true"
  tab.press("m")
  expect tab.attribute("Mute", "aria-pressed") == "false"
}
