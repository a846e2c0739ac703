// These read the canvas's pixels back, to see which bubbles are given a warning.
import test_tabs { css }
import ../escort { Escort }
import ../rules/circle { Circle }
import ../rules/lookout { outlook_for }
import ./picture { Picture, on_rim }

with test_tabs

type Look = plain | red | dashed

// Beads, rims and the foot cross a few of the spots on a bubble, so these go by most of them.
fn is_red(picture: Picture, circle: Circle) -> Bool {
  spots = List.filled_by(7, at => on_rim(circle, F64(at) * tau / 7.0, -0.5 * F64(circle.radius)))
  spots.count(spot => picture.shows_red(spot)) > 3
}

// The dashes are 36 long and 46 apart, and are the only marks that are pure coral.
fn is_dashed(picture: Picture, circle: Circle) -> Bool {
  dashes = List.filled_by(7, at => {
    picture.color(on_rim(circle, (82.0 * F64(at) + 18.0) / F64(circle.radius - 14), -14.0))
  })

  dashes.count(color => color.r > 245 and 100 < color.g < 122 and 85 < color.b < 108) > 3
}

// These frames have the trade wind's blue sky, since the dawn's would pass for red.
test "just the thin bubbles are red, and just those that they would strand have dashed rims" {
  set_time_limit(3m)
  var escort = Escort(sailor: :pilot), seen = List<Look>()
  for ms in [35_000, 36_500, 38_000, 38_800, 39_400, 41_000] {
    picture = escort.look_at(ms)
    outlook = outlook_for(escort.voyage)
    expect not outlook.stranded.is_empty()
    for bubble in escort.voyage.raft.bubbles {
      (red, dashed) = (outlook.thin.has(bubble), outlook.stranded.has(bubble))
      expect is_red(picture, bubble.circle) == red
      expect is_dashed(picture, bubble.circle) == dashed
      seen.push(if red { :red } else if dashed { :dashed } else { :plain })
    }

    if ms == 35_000 {
      expect picture.tab.is_visible(
        "7 bubbles will drift off when the red ones pop. Bridge the gap!"
      )
    }

    // The same seven would drift, but by now what's left couldn't bear the snail.
    if ms == 38_800 {
      expect picture.tab.has_text(css(".coach .urgent"), "about to sink")
    }
  }

  for look in Look.all { expect seen.count(other => other == look) >= 8 }
}

test "the dark rim of a red bubble counts down its last seven seconds" {
  set_time_limit(2m)
  var escort = Escort()

  // It pops at 37.7 seconds. The rim runs from the top, around by the stern.
  for (ms, share_left) in [(35_000, 2.7 / 7.0), (36_700, 1.0 / 7.0)] {
    picture = escort.look_at(ms)
    circle = picture.voyage.raft.bubbles[4].circle
    end = pi / 2.0 + tau * share_left
    expect picture.color(on_rim(circle, end - 0.15, -14.0)).g < 60
    expect picture.color(on_rim(circle, end + 0.15, -14.0)).g > 100
  }
}
