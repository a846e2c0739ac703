// Voyages that several files' tests share.
import ./circle { Circle }
import ./foot { least_air }
import ./pilot { should_seal }
import ./sea { Sea }
import ./voyage { Voyage }
import ./weather { voyage_ms }

// Ways to sail by the clock. On sea 7 the first four are lost after 2,423, 3,344, 3,463 and 5,012
// meters. The next two are for sea 46, and are the same for 30 seconds.
pub type Script =
  | idle
  | one_early_hold
  | held_from_launch
  | three_late_holds
  | six_early_holds
  | six_early_one_late
  | holding(List<(Int, Int)>)

// When each press begins and ends.
pub fn Script.holds(self) -> List<(Int, Int)> {
  match self {
    :idle => []
    :one_early_hold => [(400, 1600)]
    :held_from_launch => [(0, 1500)]
    :three_late_holds => [(19_000, 20_500), (22_000, 23_000), (24_800, 25_800)]
    :six_early_holds => [
      (1500, 3500), (6500, 8000), (8500, 10_000), (11_500, 13_000), (14_500, 15_000),
      (16_000, 18_000),
    ]
    :six_early_one_late => Script.six_early_holds.holds() + [(30_000, 31_500)]
    :holding(holds) => holds
  }
}

pub fn Script.sail(self, seed: u16 = 7) -> Voyage {
  var voyage = Voyage(Sea { seed })
  Sailor.scripted(self).sail_until(edit voyage, voyage_ms)
  voyage
}

// Who works the foot. The first two keep it cupped, and let go as the pilot would or only once a
// crest has passed.
pub type Sailor = pilot | whole_crests | scripted(Script)

pub fn Sailor.lets_go(self, voyage: Voyage) -> Bool {
  match self {
    :pilot => should_seal(voyage)
    :whole_crests => voyage.foot.air >= least_air and not voyage.is_foot_exposed()
    :scripted(script) => script.holds().any(((_, until_ms)) => until_ms == voyage.ms)
  }
}

pub fn Sailor.presses(self, voyage: Voyage) -> Bool {
  match self {
    :pilot | :whole_crests => not voyage.foot.is_cupped
    :scripted(script) => script.holds().any(((from_ms, _)) => from_ms == voyage.ms)
  }
}

// Lets go or presses if that's due, and then sails for a frame.
pub fn Sailor.pass_frame(self, edit voyage: Voyage, frame_ms: Size = 100) {
  if @lets_go(voyage) { _ = voyage.release() }
  if @presses(voyage) { voyage.hold() }
  _ = voyage.advance(frame_ms)
}

// This stops short of any press or seal that's due at `until_ms`.
pub fn Sailor.sail_until(self, edit voyage: Voyage, until_ms: Int, frame_ms: Size = 100) {
  while voyage.ms < until_ms and voyage.ending() is none { @pass_frame(edit voyage, frame_ms) }
}

// Seals the smallest bubbles that it can, as fast as it can. When those would sink it, it takes
// the pilot's advice.
pub fn is_greedy_for_seal(voyage: Voyage) -> Bool {
  if voyage.raft.bubbles.size < 12 { should_seal(voyage) } else { voyage.foot.air >= least_air }
}

// Keeps the foot cupped, and seals when `is_ready`. The frames' lengths go round and round.
pub fn sail(seed: u16, frames_ms: [Int], is_ready: fn(Voyage) -> Bool) -> Voyage {
  var voyage = Voyage(Sea { seed }), frame = 0
  while voyage.ending() is none {
    voyage.hold()
    _ = voyage.advance(frames_ms[frame % frames_ms.size])
    if is_ready(voyage) { _ = voyage.release() }
    frame += 1
  }

  voyage
}

// Also returns how far the voyage had gone after each of its frames.
pub fn sail_and_note(
  seed: u16,
  frames_ms: [Int],
  is_ready: fn(Voyage) -> Bool,
) -> (Voyage, List<(Int, F64)>) {
  var sailed = List<(Int, F64)>()
  voyage = sail(seed, frames_ms, so_far => {
    sailed.push((so_far.ms, so_far.meters))
    is_ready(so_far)
  })

  (voyage, sailed)
}

pub fn are_same_bubbles(one: [Circle], other: [Circle]) -> Bool {
  one.size == other.size and one.all(it => other.has(it)) and other.all(it => one.has(it))
}
