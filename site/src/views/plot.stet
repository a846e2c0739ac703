// The distance sailed against time, with a dot for each raft. It's laid out in percentages, so that
// its words stay the same size on a phone.
import ../rules/axes { Axes, Spot, axes_for, landmarks, nearest_entry }
import ../rules/logbook { Entry }
import ../rules/rival { Rival }
import ../rules/track { Fix, meters_at }
import ../rules/voyage { Voyage }
import ../rules/weather { Watch }
import ../words
import ./portrait { Extent, Portrait }
import ./rival_name { RivalName }

pub view Plot(voyage: Voyage, rival: Rival?, extent: Extent, edit chosen: Int) {
  live rival_end = rival.map(raced => raced.recording.end()) else Fix { ms: 0, meters: 0 }
  live axes = axes_for(max(voyage.ms, @rival_end.ms), max(voyage.meters, F64(@rival_end.meters)))
  live spots =
    voyage.log.map(entry => @axes.spot(entry.ms, meters_at(voyage.track.corners, entry.ms)))
  live end = @axes.spot(voyage.ms, voyage.meters)
  live course = points_of(voyage.track.corners, @axes)

  fn choose(event: PointerEvent) {
    ms = (F64(@axes.ms()) * event.x / event.width).to_int_clamped(0, @axes.ms())
    @chosen = nearest_entry(voyage.log, ms)
  }

  <div class="frame">
    <div
      class="plot"
      role="img"
      aria-label="The distance sailed through the day, with a dot for each raft"
      on.pointerdown={choose(event)}
      on.pointermove={if event.pressure > 0.0 { choose(event) }}
    >
      <Grid axes={@axes}/>
      <svg class="course" viewBox="0 0 100 100" preserveAspectRatio="none">
        <polygon points="{@course} {@end.left},100"/>
        <polyline points={@course}/>
      </svg>
      if rival is some(raced) { <RivalLine rival={raced} axes={@axes}/> }
      for at in landmarks(voyage.log, @axes) {
        <Pin spot={@spots[at]} class="landmark">
          <Portrait entry={voyage.log[at]} extent={extent}/>
        </Pin>
      }
      for at, entry in voyage.log key at {
        <Pin spot={@spots[at]} class="dot {kind_of(entry).name}"/>
      }
      <Pin spot={@spots[@chosen]} class="chosen"/>
    </div>
  </div>
}

// A line follows its voyage's track, since the speed also changes between one raft and the next.
fn points_of(corners: [Fix], axes: Axes) -> Text {
  spots = corners.map(corner => axes.spot(corner.ms, F64(corner.meters)))
  spots.map(spot => "{spot.left},{spot.top}").join(" ")
}

// Its label is in the top left corner, which no line reaches.
view RivalLine(rival: Rival, axes: Axes) {
  live end = rival.recording.end()

  <svg class="rival-course" viewBox="0 0 100 100" preserveAspectRatio="none">
    <polyline points={points_of(rival.recording.corners, axes)}/>
  </svg>
  <Pin spot={axes.spot(@end.ms, F64(@end.meters))} class="rival-end"/>
  <p class="rival-label">
    <RivalName whose={rival.whose} mention={:chart}/>
    ", {words.kilometers(F64(@end.meters))}"
  </p>
}

type Kind = grown | popped | broken

fn kind_of(entry: Entry) -> Kind {
  match entry.change {
    :launched | :sealed(_) => :grown
    :popped(_, []) => :popped
    :popped(_, _) => :broken
  }
}

view Pin(spot: Spot, children: view(), ...span) {
  <span style.left="{spot.left}%" style.top="{spot.top}%" ...>children()</span>
}

view Grid(axes: Axes) {
  <div class="bands">
    for watch in Watch.all[..axes.watches] {
      <div class="watch-{watch.name}"><span>{watch.title}</span></div>
    }
  </div>
  for line in 0..=axes.lines {
    km = line * axes.step_km
    <div class="gridline" style.top="{axes.spot(0, F64(km * 1000)).top}%">
      <span>"{km} km"</span>
    </div>
  }
}
