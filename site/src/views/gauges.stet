// The readings along the top of the screen during a voyage.
import ../game
import ../rules/voyage { weight_at }
import ../rules/weather { Watch, voyage_ms, watch_at, watch_ms }
import ../words
import ./rival_name { RivalName }

// The float gauge is full at this many times the snail's weight, and the sail gauge at this sail.
const fullest_float = 8.0
const fullest_sail = 50.0

pub view Gauges() {
  live float = F64(game.voyage.raft.lift()) / F64(weight_at(game.voyage.ms))

  <div class="readings">
    <p class="distance">{words.kilometers(game.voyage.meters)}</p>
    // Rounding down keeps a raft that's just too small from reading as 1.0.
    <Gauge
      label="Float"
      reading="{((@float * 10.0).floor() / 10.0).to_fixed(1)}×"
      share={@float / fullest_float}
      is_low={@float < 1.5}
    />
    <Gauge
      label="Sail"
      reading={game.voyage.trim.sail.to_fixed(0)}
      share={game.voyage.trim.sail / fullest_sail}
    />
    if game.rival is some(rival) {
      <p class="gap">
        <b>{words.gap(rival.lead)}</b>
        <small><RivalName whose={rival.whose} mention={:gap}/></small>
      </p>
    }
  </div>
  <Day ms={game.voyage.ms / 250 * 250}/>
}

view Gauge(label: Str, reading: Str, share: F64, is_low: Bool = false) {
  <p class="gauge" class.low={is_low}>
    <span>{label}</span>
    <span class="bar"><span style.width="{(min(share, 1.0) * 100.0).round()}%"></span></span>
    <b>{reading}</b>
  </p>
}

// The day's watches, which fill as they pass.
view Day(ms: Int) {
  <div class="day">
    <p><b>{watch_at(ms).title}</b><span>"{words.clock(voyage_ms - ms + 999)} to go"</span></p>
    <div class="watches">
      for index, watch in Watch.all key index {
        passed = (F64(ms - index * watch_ms) / F64(watch_ms)).clamp(0.0, 1.0)
        <span class="bar">
          <span class="watch-{watch.name}" style.width="{passed * 100.0}%"></span>
        </span>
      }
    </div>
  </div>
}
