// How the page writes its figures, and tells what happened.
import ./rules/circle { Circle }
import ./rules/logbook { Entry }
import ./rules/sea { Sea }
import ./rules/sightings { met_by, next_after }
import ./rules/voyage { Voyage }
import ./rules/weather { Watch, watch_at }

pub fn kilometers(meters: F64) -> Text { "{((meters / 100.0).round() / 10.0).to_fixed(1)} km" }

pub fn sea_name(sea: Sea) -> Text { "Sea {sea.seed}" }

// `lead` is how many meters the player is ahead.
pub fn gap(lead: F64) -> Text {
  distance = kilometers(lead.abs())
  if distance == kilometers(0.0) { return "Level" }
  if lead > 0.0 { "{distance} ahead" } else { "{distance} behind" }
}

// `margin` is how many whole meters further the player went.
pub fn verdict(margin: Int) -> Text {
  if margin == 0 { return "It was a dead heat." }
  meters = margin.abs()
  distance = if meters < 100 { "{meters} m" } else { kilometers(F64(meters)) }
  if margin > 0 { "You won by {distance}." } else { "You lost by {distance}." }
}

pub fn clock(ms: Int) -> Text { "{ms / 60_000}:{(ms / 1000 % 60).zero_pad(2)}" }

pub fn bubbles(count: Int) -> Text { count.with_noun("bubble", "bubbles") }

pub fn outcome(voyage: Voyage) -> Text {
  if voyage.ending() == :saw_dawn {
    return "The snail sailed a day and a night, and saw the dawn."
  }

  "The raft gave out, and the snail sank {during(watch_at(voyage.ms))}."
}

table during(watch: Watch) -> Str {
  :dawn   => "at dawn"
  :trades => "in the trade wind"
  :noon   => "in the noon calm"
  :squall => "in the squall"
  :dusk   => "at dusk"
  :night  => "in the night"
}

pub fn sightings(meters: F64) -> Text {
  titles = met_by(meters).map(creature => Text(creature.title))
  met = match titles {
    [] => "It met nobody."
    [only] => "It met {only}."
    [.., last] => "It met {titles[..titles.size - 1].join(", ")} and {last}."
  }

  next = next_after(meters) else return met
  "{met} Something is waiting at {(next.meters / 1000.0).to_fixed(0)} km."
}

pub fn whereabouts(entry: Entry) -> Text {
  "{clock(entry.ms)} · {kilometers(entry.meters)} · {bubbles(entry.circles.size)}"
}

pub fn change(entry: Entry) -> Text {
  match entry.change {
    :launched => "The raft that the snail set out with."
    :sealed(circle) => "A {size_of(circle)} bubble was sealed."
    :popped(circle, []) => "A {size_of(circle)} bubble popped."
    :popped(circle, adrift) => "A {size_of(circle)} bubble popped, and {adrift.size} drifted off."
  }
}

fn size_of(circle: Circle) -> Str {
  if circle.radius < 170 { "small" } else if circle.radius < 250 { "middling" } else { "large" }
}

expect kilometers(0.0) == "0.0 km" and kilometers(12_360.0) == "12.4 km"

expect [-50.0, -49.9, 0.0, 49.9, 50.0].map(gap)
  == ["0.1 km behind", "Level", "Level", "Level", "0.1 km ahead"]

expect [-100, -99, 0, 1, 99, 100].map(verdict) == [
  "You lost by 0.1 km.",
  "You lost by 99 m.",
  "It was a dead heat.",
  "You won by 1 m.",
  "You won by 99 m.",
  "You won by 0.1 km.",
]

expect clock(0) == "0:00" and clock(65_999) == "1:05" and clock(180_000) == "3:00"

expect sightings(7000.0) == "It met by-the-wind sailors. Something is waiting at 18 km."
expect sightings(33_000.0).starts_with("It met by-the-wind sailors, moon jellies and flying fish. ")
expect sightings(70_000.0).ends_with("turtle and a humpback whale.")

test "a pop says how many it set adrift" {
  (small, large) = (Circle { x: 0, y: 0, radius: 169 }, Circle { x: 0, y: 0, radius: 250 })
  entry = Entry {
    ms: 61_000,
    meters: 2500.0,
    change: :popped(small, [large, large]),
    circles: [large],
  }

  expect change(entry) == "A small bubble popped, and 2 drifted off."
  expect whereabouts(entry) == "1:01 · 2.5 km · 1 bubble"
}
