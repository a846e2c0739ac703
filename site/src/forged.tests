// What someone sees who opens a link that has the right checksum, but isn't from a voyage.
import test_tabs { BrowserTab, css, wait }
import ./helpers { address_of, offer, open_title, play_to_chart, sail_to_chart, shrink }
import ./rules/circle { Circle, Radius }
import ./rules/recording { Recording, Stay }
import ./rules/sailors { Script }
import ./rules/track { Fix }

with test_tabs

const unreadable = "This challenge can't be read. You can sail without it."

test "a challenge whose one bubble has a radius of 3 can't be read, and the sea can be sailed" {
  set_time_limit(2m)
  tab = open_title("/?sea=7&challenge=AAeBAHD7JAwBAAEAFLEEK1XEgA")
  said = offer(tab)
  sail_to_chart(tab, :idle)
  expect said == [unreadable] and tab.texts(css("h1")) == ["2.4 km sailed"]
}

// Each pushes one part of a recording to an extreme.
type Forgery =
  | radius(Radius)
  | far_flung
  | empty
  | distance(meters: Size)
  | crowd(every_ms: Int, lasting_ms: Int)

fn Forgery.recording(self) -> Recording {
  var forged = Recording(Script.idle.sail())
  match self {
    :radius(radius) => forged.stays[0].circle.radius = radius
    :far_flung => for at, edit stay in forged.stays {
      stay.circle.x = if at % 2 == 0 { 1_000_000 } else { -1_000_000 }
      stay.circle.y = if at < 2 { 1_000_000 } else { -1_000_000 }
    }
    :empty => forged = Recording { ..forged, stays: [], corners: forged.corners[..1] }
    :distance(meters) => forged.corners = [forged.corners[0], Fix { ms: 1, meters }]
    :crowd(every_ms, lasting_ms) => for at in 0..min(300, 50_000 / every_ms) {
      circle = Circle { x: at * 5 % 7 * 640 - 1900, y: at / 7 % 7 * 640 - 1900, radius: 346 }
      sealed_ms = (at + 1) * every_ms
      forged.stays.push(Stay { circle, sealed_ms, lost_ms: sealed_ms + lasting_ms })
    }
  }

  forged
}

const forgeries: List<Forgery> = [
  :radius(1),
  :radius(88),
  :radius(89),
  :radius(1000),
  :far_flung,
  :empty,
  :distance(999_000),
  :distance(5_000_000),
  :crowd(1, 40_000),
  :crowd(1500, 40_000),
  :crowd(1500, 900_000),
]

// How much of the sky over the raft has the rival's color, from 0 to 1.
fn share_of_sky_hidden(tab: BrowserTab) -> F64 {
  tab.resize(780, 900)
  wait(100ms)
  colors = List.filled_by(28, at => {
    tab.color_at(css("canvas"), F64(60 + at % 7 * 100), F64(210 + at / 7 * 60))
  })

  F64(colors.count(color => color.g > 180 and color.g > max(color.r, color.b))) / 28.0
}

// A panic, such as the canvas's, fails a page test.
test "any link either can't be read, or is raced to the chart on a screen that can be read" {
  set_time_limit(5m)
  forgery = forgeries[each(0..forgeries.size)]
  tab = open_title(address_of(forgery.recording()))
  if offer(tab) == [unreadable] { return }
  tab.click("Set sail")
  wait(1s)
  expect share_of_sky_hidden(tab) < 0.5
  for (width, height) in [(568, 320), (320, 568)] {
    tab.resize(width, height)
    expect not tab.overflows_horizontally(css(".readings, .gap"))
  }

  shrink(tab)
  wait(49s)
  expect share_of_sky_hidden(tab) < 0.5
  play_to_chart(tab, :idle, from_ms: 50_200)
  tab.resize(320, 568)
  expect tab.texts(css("h1")) == ["2.4 km sailed"] and not tab.overflows_horizontally(css(".chart"))
  labels = tab.bounding_boxes(css(".gridline span"))
  for at, label in labels {
    expect label.x >= 0.0 and not labels[..at].any(other => other.overlaps(label))
  }
}
