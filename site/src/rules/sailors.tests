// Voyages that several files' tests share.
import ./circle { Circle }
import ./foot { least_air }
import ./pilot { should_seal }
import ./sea { Sea }
import ./voyage { Voyage }

// Ways to sail by the clock. On sea 7 the first three are lost after 2,423, 3,344 and 5,012 meters.
// The next two are for sea 46, and are the same for 30 seconds.
pub type Script = idle | one_early_hold | three_late_holds | six_early_holds | six_early_one_late

// When each press begins and ends.
pub fn Script.holds(self) -> List<(Int, Int)> {
  match self {
    :idle => []
    :one_early_hold => [(400, 1600)]
    :three_late_holds => [(19_000, 20_500), (22_000, 23_000), (24_800, 25_800)]
    :six_early_holds => [
      (1500, 3500), (6500, 8000), (8500, 10_000), (11_500, 13_000), (14_500, 15_000),
      (16_000, 18_000),
    ]
    :six_early_one_late => Script.six_early_holds.holds() + [(30_000, 31_500)]
  }
}

// Presses or lets go if that's due, and then sails for a frame of 100 ms.
pub fn Script.pass_frame(self, edit voyage: Voyage) {
  for (from_ms, until_ms) in @holds() {
    if voyage.ms == from_ms { voyage.hold() }
    if voyage.ms == until_ms { _ = voyage.release() }
  }

  _ = voyage.advance(100)
}

pub fn Script.sail(self, seed: u16 = 7) -> Voyage {
  var voyage = Voyage(Sea { seed })
  while voyage.ending() is none { @pass_frame(edit voyage) }
  voyage
}

// Seals the smallest bubbles that it can, as fast as it can. When those would sink it, it takes
// the pilot's advice.
pub fn is_greedy_for_seal(voyage: Voyage) -> Bool {
  if voyage.raft.bubbles.size < 12 { should_seal(voyage) } else { voyage.foot.air >= least_air }
}

// The frames' lengths go round and round.
pub fn sail(seed: u16, frames_ms: [Int], is_ready: fn(Voyage) -> Bool) -> Voyage {
  var voyage = Voyage(Sea { seed }), frame = 0
  while voyage.ending() is none {
    voyage.hold()
    _ = voyage.advance(frames_ms[frame % frames_ms.size])
    if is_ready(voyage) { _ = voyage.release() }
    frame += 1
  }

  voyage
}

pub fn are_same_bubbles(one: [Circle], other: [Circle]) -> Bool {
  one.size == other.size and one.all(it => other.has(it)) and other.all(it => one.has(it))
}
