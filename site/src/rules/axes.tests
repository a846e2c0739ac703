fn log_at(times: [Int]) -> List<Entry> {
  times.map(ms => Entry { ms, meters: 0.0, change: :launched, circles: [] })
}

expect axes_for(53_920, 3463.0) == Axes { watches: 2, step_km: 1, lines: 5 }
expect axes_for(180_000, 71_000.0) == Axes { watches: 6, step_km: 20, lines: 5 }
expect axes_for(53_920, 3463.0).spot(15_000, 1000.0) == Spot { left: 25.0, top: 80.0 }
expect [0, 400, 600, 99_000].map(ms => nearest_entry(log_at([0, 1000, 5000]), ms)) == [0, 0, 1, 2]

test "landmarks keep clear of each other and of the edges" {
  log = log_at([0, 4000, 9000, 14_000, 23_000, 60_000, 89_000])
  expect landmarks(log, axes_for(90_000, 0.0)) == [1, 3, 5]
}

type Time = Int where 0 <= it <= 180_000
type Meters = Int where 0 <= it <= 999_000

test "the end of any voyage is on the chart, which has few gridlines" (ms: Time, meters: Meters) {
  axes = axes_for(ms, F64(meters))
  spot = axes.spot(ms, F64(meters))
  expect axes.lines <= 6
  expect 0.0 <= spot.left <= 100.0 and 16.0 <= spot.top <= 100.0
}
