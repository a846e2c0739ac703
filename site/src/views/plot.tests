// These read the chart's lines as a player would, against its own gridlines and watches.
import test_tabs { BrowserTab, css }
import ../escort { Escort }
import ../helpers { open_title, play, play_to_chart, sail_to_chart, seed, set_sail }
import ../rules/packing { Signed, pack }
import ../rules/pilot { should_seal }
import ../rules/recording { Recording }
import ../rules/sailors { sail_and_note }

with test_tabs

// A line's corners, in milliseconds and meters.
type Line { corners: List<(F64, F64)> }

fn Line.new(tab: BrowserTab, kind: Str) -> Line {
  (wide_ms, high_meters) = (wide_ms_of(tab), top_meters(tab))
  points = tab.attribute(css("{kind} polyline"), "points") else panic("the line has no points")
  corners = points.words().list().map(point => {
    [left, top] = point.split(',').list().map(number_in) else panic("{point} isn't a point")
    (wide_ms * left / 100.0, high_meters * (1.0 - top / 100.0))
  })

  Line { corners }
}

fn number_in(text: Str) -> F64 { text.to_float() else panic("{text} isn't a number") }

fn wide_ms_of(tab: BrowserTab) -> F64 { 30_000.0 * F64(tab.count(css(".bands span"))) }

fn top_meters(tab: BrowserTab) -> F64 {
  labels = tab.texts(css(".gridline span"))
  1000.0 * number_in(labels[labels.size - 1].cut(' ').0)
}

fn Line.meters_at(self, ms: Int) -> F64 {
  leg = @corners.find_where(corner => corner.0 > F64(ms)) else return @corners[@corners.size - 1].1
  (from, to) = (@corners[leg - 1], @corners[leg])
  from.1 + (to.1 - from.1) * (F64(ms) - from.0) / (to.0 - from.0)
}

test "two voyages that are the same for a while have their lines together until then" {
  set_time_limit(3m)
  tab = open_title("/?sea=46")
  sail_to_chart(tab, :six_early_holds)
  expect tab.texts(css("h1")) == ["6.3 km sailed"]
  tab.click("Sail again")
  play_to_chart(tab, :six_early_one_late)
  expect tab.texts(css("h1, .verdict")) == ["6.5 km sailed", "You won by 0.3 km."]
  (mine, rivals) = (Line(tab, ".course"), Line(tab, ".rival-course"))
  for ms in 0..=31_500 by 100 {
    expect mine.meters_at(ms).is_near(rivals.meters_at(ms), 10.0)
  }

  for line in [mine, rivals] {
    expect [25_000, 30_000, 31_500].map(ms => words.kilometers(line.meters_at(ms)))
      == ["2.4 km", "3.2 km", "3.4 km"]
  }
}

test "with no rival, my line is where the readings were" {
  set_time_limit(2m)
  tab = open_title("/?sea=7")
  tab.click("Set sail")
  play(tab, :three_late_holds, 0, 30_000)
  expect tab.texts(css(".distance")) == ["1.8 km"]
  play_to_chart(tab, :three_late_holds, from_ms: 30_000)
  expect words.kilometers(Line(tab, ".course").meters_at(30_000)) == "1.8 km"
}

fn expect_line_to_show(tab: BrowserTab, kind: Str, sailed: [(Int, F64)]) {
  line = Line(tab, kind)
  pixel = top_meters(tab) / tab.bounding_box(css(".plot")).height
  for (ms, meters) in sailed { expect line.meters_at(ms).is_near(meters, max(10.0, pixel)) }
  expect line.corners[line.corners.size - 1].0.is_near(F64(sailed[sailed.size - 1].0), 10.0)
}

fn expect_dots_on_line(tab: BrowserTab, voyage: Voyage) {
  (line, plot) = (Line(tab, ".course"), tab.bounding_box(css(".plot")))
  (wide_ms, high_meters) = (wide_ms_of(tab), top_meters(tab))
  dots = tab.bounding_boxes(css(".dot"))
  expect dots.size == voyage.log.size
  for at, dot in dots {
    ms = voyage.log[at].ms
    up = plot.height * line.meters_at(ms) / high_meters
    expect (dot.x + dot.width / 2.0).is_near(plot.x + plot.width * F64(ms) / wide_ms, 0.5)
    expect (dot.y + dot.height / 2.0).is_near(plot.y + plot.height - up, 0.5)
  }
}

// Short voyages have the finest scale, and long ones have every change of the weather. The rival
// seals for this long, and then sinks.
test "at every time, each line is at the distance that was sailed, and the dots are on mine" {
  set_time_limit(5m)
  (is_idle, effort_ms, is_friend) =
    each((true, 0, false), (true, 25_000, true), (false, 180_000, true))
  (rival, rivals) = sail_and_note(seed, [17, 16, 17], it => it.ms < effort_ms and should_seal(it))
  (voyage, mine) = sail_and_note(seed, [100], it => not is_idle and should_seal(it))
  tab = if is_friend {
    set_sail(
      frames_a_second: 10,
      query: "&challenge={pack(Signed { recording: Recording(rival) })}",
    )
  } else {
    set_sail(frames_a_second: 10, best: rival)
  }

  var escort = Escort.beside([tab], sailor: if is_idle { :scripted(:idle) } else { :pilot })
  escort.finish()
  tab.resize(1100, 1000)
  expect_line_to_show(tab, ".course", mine)
  expect_line_to_show(tab, ".rival-course", rivals)
  expect_dots_on_line(tab, voyage)
}
