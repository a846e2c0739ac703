// The creatures that a snail passes if it sails far enough. They only mark the way.

pub table Creature | meters: F64 | title: Str {
  sailors          | 6000.0      | "by-the-wind sailors"
  jellies          | 18_000.0    | "moon jellies"
  flying_fish      | 32_000.0    | "flying fish"
  turtle           | 48_000.0    | "a loggerhead turtle"
  whale            | 66_000.0    | "a humpback whale"
}

// A creature counts as met once it's this near, which is on the screen.
const meeting_meters = 900.0

pub fn met_by(meters: F64) -> List<Creature> {
  Creature.all.filter(creature => creature.meters - meeting_meters <= meters)
}

pub fn alongside(meters: F64) -> Creature? {
  Creature.all.first_where(creature => (creature.meters - meters).abs() <= meeting_meters)
}

pub fn next_after(meters: F64) -> Creature? { Creature.all.get(met_by(meters).size) }

expect met_by(5099.0).is_empty() and met_by(17_100.0) == [:sailors, :jellies]
expect alongside(6900.0) == :sailors and alongside(6901.0) is none
expect next_after(0.0) == :sailors and next_after(47_100.0) == :whale
expect next_after(66_000.0) is none
