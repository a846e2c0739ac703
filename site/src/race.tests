// These sail the scripts of rules/sailors.tests against each other.
import test_tabs { BrowserTab, css, wait }
import ./helpers {
  gap, keep, open_chart, open_title, play, play_to_chart, rival_bubbles, seas_listed, settle,
  verdict,
}
import ./rules/sailors { Script }
import ./words { kilometers }

with test_tabs

fn line(tab: BrowserTab, kind: Str) -> List<Text> {
  points = tab.attribute(css("{kind} polyline"), "points") else panic("the line has no points")
  points.words().list().map(point => Text(point))
}

fn race_against(rival: Script) -> BrowserTab {
  tab = open_title("/?sea=7")
  keep(tab, [rival.sail()])
  tab.click("Set sail")
  tab
}

test "a first voyage has no rival, and one that's just the same is level with it throughout" {
  set_time_limit(3m)
  tab = open_title("/?sea=7")
  tab.click("Set sail")
  wait(20s)
  expect gap(tab) == [] and rival_bubbles(tab) is none
  play_to_chart(tab, :idle, from_ms: 20_000)
  expect verdict(tab) == [] and tab.count(css("polyline")) == 1
  tab.click("Sail again")
  for _ in 0..106 {
    wait(500ms)
    expect gap(tab) == ["Level", "vs. best"]
  }

  play_to_chart(tab, :idle, from_ms: 53_000)
  expect verdict(tab) == ["It was a dead heat.", "Your previous best, 2.4 km"]
}

test "the gap and the rival's raft go by my voyage's clock, and the chart has both voyages" {
  set_time_limit(2m)
  tab = race_against(:idle)
  play(tab, :one_early_hold, 0, 20_000)
  expect gap(tab) == ["0.5 km ahead", "vs. best"] and tab.is_visible("vs. best")
  wait(10s)
  expect gap(tab) == ["0.8 km ahead", "vs. best"] and rival_bubbles(tab) == 5
  tab.press("p")
  wait(20s)
  expect gap(tab) == ["0.8 km ahead", "vs. best"] and rival_bubbles(tab) == 5
  tab.press("p")
  for (time, bubbles) in [(10s, 4), (3s, 3), (7s, 2)] {
    wait(time)
    expect rival_bubbles(tab) == bubbles
  }

  // The best is now this voyage, but the chart has the one that was raced.
  play_to_chart(tab, :one_early_hold, from_ms: 50_000)
  expect verdict(tab) == ["You won by 0.9 km.", "Your previous best, 2.4 km"]

  // The chart is 60 seconds wide and 5 km high. The rival ends at 53.14 seconds and 2,423 meters.
  expect line(tab, ".rival-course").size == 8 and line(tab, ".rival-course")[7] == "88.57,51.54"

  alone = Script.one_early_hold.sail()
  expect tab.texts(css(".gallery small")) == alone.log.map(entry => kilometers(entry.meters))
  expect tab.count(css(".gallery .bubble")) == alone.log.sum(entry => entry.circles.size)
  expect tab.texts(css(".totals dd")) == ["0:55", "1", "4", "0", "6", "3.3 km"]
  expect line(tab, ".course").last() == "92.03,33.12"
}

test "a win by a few meters is a new best, and is then the rival" {
  set_time_limit(3m)
  tab = open_chart(:idle)
  tab.click("Sail again")
  play_to_chart(tab, :holding([(30_000, 31_000)]))
  expect tab.texts(css("h1, .verdict, .best dt"))
    == ["2.5 km sailed", "You won by 67 m.", "A new best!"]
  tab.click("Sail again")
  play_to_chart(tab, :idle)
  expect verdict(tab) == ["You lost by 67 m.", "Your previous best, 2.5 km"]
}

test "a longer voyage that's given up leaves the rival as it was" {
  set_time_limit(3m)
  tab = race_against(:one_early_hold)
  play(tab, :three_late_holds, 0, 45_000)
  expect tab.texts(css(".distance")) == ["4.1 km"]
  tab.resize(780, 900)
  tab.click("Pause")
  tab.click("Start over")
  expect gap(tab) == ["Level", "vs. best"]
  tab.reload()
  expect seas_listed(tab) == ["Sea 7 3.3 km"]
  settle(tab)
  tab.click("Set sail")
  play(tab, :three_late_holds, 0, 20_000)
  expect gap(tab) == ["0.5 km behind", "vs. best"]
  play(tab, :three_late_holds, 20_000, 43_000)
  expect gap(tab) == ["0.9 km ahead", "vs. best"]
  play_to_chart(tab, :three_late_holds, from_ms: 43_000)
  expect verdict(tab) == ["You won by 1.7 km.", "Your previous best, 3.3 km"]
}

test "the chart has room for a rival that went on after I was lost" {
  set_time_limit(2m)
  tab = race_against(:three_late_holds)
  play_to_chart(tab, :idle)
  expect verdict(tab) == ["You lost by 2.6 km.", "Your previous best, 5.0 km"]
  expect tab.texts(css(".bands span")) == ["Dawn", "Trade wind", "Noon calm"]
  expect tab.texts(css(".gridline span")).last() == "8 km"
  expect line(tab, ".rival-course").last() == "71.29,37.35"
  tab.resize(320, 568)
  expect not tab.overflows_horizontally(css(".chart"))
}

test "the pilot behind the title has no rival, and nor has a sea with no kept voyage" {
  tab = open_title("/?sea=7")
  keep(tab, [Script.idle.sail()])
  wait(1s)
  expect rival_bubbles(tab) is none
  tab.visit("/?sea=2")
  tab.click("Set sail")
  expect gap(tab) == [] and rival_bubbles(tab) is none
}
