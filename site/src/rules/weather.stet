// The voyage lasts from one dawn to the next, and each watch of that day has its own weather.

pub const watch_ms = 30_000
pub const voyage_ms = 6 * watch_ms

// A new watch's weather takes this long to set in.
const change_ms = 5000

// `swell` is a typical wave's height. `wind` is 1 for a steady breeze, and `harshness` is how many
// times faster a bubble wears when it's right out of the water.
pub table Watch | title: Str   | swell: F64 | wind: F64 | harshness: F64 {
  dawn          | "Dawn"       | 330.0      | 0.5       | 1.6
  trades        | "Trade wind" | 430.0      | 1.2       | 1.8
  noon          | "Noon calm"  | 250.0      | 0.3       | 2.5
  squall        | "Squall"     | 600.0      | 2.0       | 3.5
  dusk          | "Dusk"       | 420.0      | 1.0       | 1.6
  night         | "Night"      | 360.0      | 1.3       | 1.8
}

pub data Weather { swell: F64, wind: F64, harshness: F64 }

// How far the weather has turned from one watch's to the next, from 0 to 1.
pub data Turn { from: Watch, to: Watch, share: F64 }

pub fn watch_at(ms: Int) -> Watch { Watch.all[(ms / watch_ms).clamp(0, Watch.all.size - 1)] }

pub fn turn_at(ms: Int) -> Turn {
  share = (F64(ms % watch_ms) / F64(change_ms)).clamp(0.0, 1.0)
  from = if ms >= voyage_ms { watch_at(ms) } else { watch_at(ms - watch_ms) }
  Turn { from, to: watch_at(ms), share: share * share * (3.0 - 2.0 * share) }
}

pub fn Turn.blend(self, from: F64, to: F64) -> F64 { from + (to - from) * @share }

pub fn weather_at(ms: Int) -> Weather {
  turn = turn_at(ms)
  Weather {
    swell: turn.blend(turn.from.swell, turn.to.swell),
    wind: turn.blend(turn.from.wind, turn.to.wind),
    harshness: turn.blend(turn.from.harshness, turn.to.harshness),
  }
}

test "each watch lasts half a minute, and the night lasts to the end" {
  expect watch_at(0) == :dawn and watch_at(29_999) == :dawn and watch_at(30_000) == :trades
  expect watch_at(voyage_ms) == :night
}

test "the weather turns gradually" {
  expect weather_at(0).swell == 330.0
  expect weather_at(90_000).swell == 250.0
  expect weather_at(92_500).swell == 425.0
  expect weather_at(95_000).swell == 600.0
  expect weather_at(voyage_ms).swell == 360.0
}
