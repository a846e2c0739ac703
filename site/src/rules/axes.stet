// The scales of the chart that plots distance against time.
import ./logbook { Entry }
import ./weather { Watch, watch_ms }

// The chart shows the first `watches` of the day, and has `lines` gridlines that are `step_km`
// apart.
pub data Axes { watches: Int, step_km: Int, lines: Int }

// In percent of the chart's width from its left, and of its height from its top.
pub data Spot { left: F64, top: F64 }

pub fn axes_for(ms: Int, meters: F64) -> Axes {
  watches = ms.ceil_div(watch_ms).clamp(1, Watch.all.size)

  // There's room left above the line for the rafts that ride on it.
  top_km = (meters * 1.2 / 1000.0).ceil().to_int_clamped(1, 100_000)
  step_km = [1, 2, 5, 10, 20, 50, 100].first_where(step => top_km <= 6 * step) else 200
  Axes { watches, step_km, lines: top_km.ceil_div(step_km) }
}

pub fn Axes.ms(self) -> Int { @watches * watch_ms }

pub fn Axes.spot(self, ms: Int, meters: F64) -> Spot {
  Spot {
    left: (100.0 * F64(ms) / F64(@ms())).round_to(2),
    top: (100.0 - meters / F64(10 * @step_km * @lines)).round_to(2),
  }
}

// The entry that's closest in time.
pub fn nearest_entry(log: [Entry], ms: Int) -> Int {
  require log.size > 0

  List.filled_by(log.size, at => at).min_by(at => (log[at].ms - ms).abs())
    else panic("the log has an entry")
}

// A few entries that are far enough apart for their rafts to be drawn along the line.
pub fn landmarks(log: [Entry], axes: Axes) -> List<Int> {
  var chosen = List<Int>(), free_from = axes.ms() / 25
  for at, entry in log {
    if entry.ms < free_from or entry.ms > axes.ms() * 24 / 25 { continue }
    chosen.push(at)
    free_from = entry.ms + axes.ms() / 9
  }

  chosen
}
