// A small drawing of a raft from the log, as it would sit in flat water.
import ../rules/circle { Circle, grip }
import ../rules/hull { can_bear, trim_of }
import ../rules/logbook { Entry }
import ../rules/voyage { weight_at }

// How far a drawing reaches to each side of the grip, and above it.
pub data Extent { side: Int, top: Int }

// There's this much room under the grip, for the snail.
const below = 1150

// A raft that can't bear the snail is drawn this far down, so that it isn't taken to be afloat.
const sunk = 90.0

// Rafts that are drawn in one extent are at one scale, and can be compared.
pub fn extent_of(log: [Entry]) -> Extent {
  circles = log.flat_map(entry => entry.circles)
  side = circles.map(circle => circle.x.abs() + circle.radius).max() else 0
  top = circles.map(circle => circle.y + circle.radius).max() else 0

  // The margin allows for a raft that leans.
  Extent { side: max(side + top / 5, 1200), top: max(top + side / 5, 900) }
}

pub view Portrait(entry: Entry, extent: Extent) {
  live trim = trim_of(entry.circles, weight_at(entry.ms))
  live depth = @trim.draft + if can_bear(entry.circles, weight_at(entry.ms)) { 0.0 } else { sunk }

  <svg
    class="portrait"
    viewBox="{-extent.side} {-extent.top} {2 * extent.side} {extent.top + below}"
    aria-hidden="true"
  >
    <rect class="water" x="-20000" y={-@depth.round()} width="40000" height="20000"/>
    <g transform="rotate({-@trim.lean.to_degrees().round()})">
      <Snail/>
      for index, circle in entry.circles key index {
        <Disc circle={circle} class="bubble" class.new={entry.change == :sealed(circle)}/>
      }
      if entry.change is :popped(circle, _) { <Disc circle={circle} class="popped"/> }
      for index, circle in entry.adrift() key index { <Disc circle={circle} class="adrift"/> }
    </g>
  </svg>
}

view Disc(circle: Circle, ...circle) {<circle cx={circle.x} cy={-circle.y} r={circle.radius} .../>}

view Snail() {
  <circle class="flesh" r={grip.radius}/>
  <path
    class="flesh"
    d="M-215 40 Q-160 260 -260 420 L-20 700 Q100 580 300 590 L300 375 Q150 340 215 40 Z"
  />
  <ellipse class="flesh" cx="330" cy="480" rx="180" ry="110"/>
  <path class="tentacles" d="M270 560 Q290 700 360 800 M370 550 Q480 610 510 730"/>
  <circle cx="350" cy="480" r="34"/>
  <circle class="shell" cx="-210" cy="650" r="340"/>
  <path
    class="whorl"
    d="M20 430 C120 700 -60 880 -230 860 C-430 830 -470 560 -280 520 C-130 500 -100 700 -240 690"
  />
}
