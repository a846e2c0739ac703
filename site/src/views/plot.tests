// These read the chart's lines as a player would, against its own gridlines and watches.
import test_tabs { BrowserTab, css }
import ../helpers { open_title, play, play_to_chart }

with test_tabs

// A line's corners, in milliseconds and meters.
type Line { corners: List<(F64, F64)> }

fn Line.new(tab: BrowserTab, kind: Str) -> Line {
  (wide_ms, high_meters) = (30_000.0 * F64(tab.count(css(".bands span"))), top_meters(tab))
  points = tab.attribute(css("{kind} polyline"), "points") else panic("the line has no points")
  corners = points.words().list().map(point => {
    [left, top] = point.split(',').list().map(number_in) else panic("{point} isn't a point")
    (wide_ms * left / 100.0, high_meters * (1.0 - top / 100.0))
  })

  Line { corners }
}

fn number_in(text: Str) -> F64 { text.to_float() else panic("{text} isn't a number") }

fn top_meters(tab: BrowserTab) -> F64 {
  labels = tab.texts(css(".gridline span"))
  1000.0 * number_in(labels[labels.size - 1].cut(' ').0)
}

fn Line.meters_at(self, ms: Int) -> F64 {
  leg = @corners.find_where(corner => corner.0 > F64(ms)) else return @corners[@corners.size - 1].1
  (from, to) = (@corners[leg - 1], @corners[leg])
  from.1 + (to.1 - from.1) * (F64(ms) - from.0) / (to.0 - from.0)
}

test "two voyages that are the same for a while have their lines together until then" {
  set_time_limit(3m)
  tab = open_title("/?sea=46")
  tab.click("Set sail")
  play_to_chart(tab, :d)
  expect tab.texts(css("h1")) == ["6.3 km sailed"]
  tab.click("Sail again")
  play_to_chart(tab, :e)
  expect tab.texts(css("h1, .verdict")) == ["6.5 km sailed", "You won by 0.3 km."]
  (mine, rivals) = (Line(tab, ".course"), Line(tab, ".rival-course"))
  for ms in 0..=31_500 by 100 {
    expect mine.meters_at(ms).is_near(rivals.meters_at(ms), 10.0)
  }

  for line in [mine, rivals] {
    expect [25_000, 30_000, 31_500].map(ms => words.kilometers(line.meters_at(ms)))
      == ["2.4 km", "3.2 km", "3.4 km"]
  }
}

test "with no rival, my line is where the readings were" {
  set_time_limit(2m)
  tab = open_title("/?sea=7")
  tab.click("Set sail")
  play(tab, :c, 0, 30_000)
  expect tab.texts(css(".distance")) == ["1.8 km"]
  play_to_chart(tab, :c, from_ms: 30_000)
  expect words.kilometers(Line(tab, ".course").meters_at(30_000)) == "1.8 km"
}
