// These sail the scripts of rules/sailors.tests against each other.
import test_tabs { BrowserTab, css, wait }
import ./helpers { keep, open_title, play, play_to_chart, seas_listed, settle }
import ./rules/sailors { Script }

with test_tabs

fn gap(tab: BrowserTab) -> List<Text> { tab.texts(css(".gap b")) }

fn rival_bubbles(tab: BrowserTab) -> Int? {
  label = tab.attribute(css("canvas"), "aria-label") else panic("the canvas has no label")
  (try label.cut_text("a rival with ").1).to_int()
}

fn race_against(rival: Script) -> BrowserTab {
  tab = open_title("/?sea=7")
  keep(tab, [rival.sail()])
  tab.click("Set sail")
  tab
}

test "a first voyage has no rival, and one that's just the same is level with it throughout" {
  set_time_limit(3m)
  tab = open_title("/?sea=7")
  tab.click("Set sail")
  wait(20s)
  expect gap(tab) == [] and rival_bubbles(tab) is none
  play_to_chart(tab, :a, from_ms: 20_000)
  tab.click("Sail again")
  for _ in 0..106 {
    wait(500ms)
    expect gap(tab) == ["Level"]
  }
}

test "the gap and the rival's raft go by my voyage's clock" {
  set_time_limit(2m)
  tab = race_against(:a)
  play(tab, :b, 0, 20_000)
  expect gap(tab) == ["0.5 km ahead"] and tab.is_visible("vs. best")
  wait(10s)
  expect gap(tab) == ["0.8 km ahead"] and rival_bubbles(tab) == 5
  tab.press("p")
  wait(20s)
  expect gap(tab) == ["0.8 km ahead"] and rival_bubbles(tab) == 5
  tab.press("p")
  for (time, bubbles) in [(10s, 4), (3s, 3), (7s, 2)] {
    wait(time)
    expect rival_bubbles(tab) == bubbles
  }
}

test "a longer voyage that's given up leaves the rival as it was" {
  set_time_limit(3m)
  tab = race_against(:b)
  play(tab, :c, 0, 45_000)
  expect tab.texts(css(".distance")) == ["4.1 km"]
  tab.resize(780, 900)
  tab.click("Pause")
  tab.click("Start over")
  expect gap(tab) == ["Level"]
  tab.reload()
  expect seas_listed(tab) == ["Sea 7 3.3 km"]
  settle(tab)
  tab.click("Set sail")
  play(tab, :c, 0, 20_000)
  expect gap(tab) == ["0.5 km behind"]
  play(tab, :c, 20_000, 43_000)
  expect gap(tab) == ["0.9 km ahead"]
}

test "the pilot behind the title has no rival, and nor has a sea with no kept voyage" {
  tab = open_title("/?sea=7")
  keep(tab, [Script.a.sail()])
  wait(1s)
  expect rival_bubbles(tab) is none
  tab.visit("/?sea=2")
  tab.click("Set sail")
  expect gap(tab) == [] and rival_bubbles(tab) is none
}
