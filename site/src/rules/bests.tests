import ./sailors { Script }

fn listed(bests: Bests) -> List<(Int, Int)> {
  bests.latest_first.map(best => (Int(best.seed), Int(best.meters)))
}

test "the ten seas that were last finished are kept, each with its longest voyage" {
  var bests = Bests()
  for seed in 1..=10 {
    bests.record(Best { seed: u16(seed), meters: 100 * seed, packed: "" })
  }

  bests.record(Best { seed: 1, meters: 99, packed: "" })
  bests.record(Best { seed: 11, meters: 5, packed: "" })
  expect listed(bests) == [(11, 5), (1, 100)] + List.filled_by(8, at => (10 - at, 1000 - 100 * at))
  expect bests.on(2) is none
}

test "a tie keeps the older voyage, and one more meter replaces it" {
  var bests = Bests()
  for (meters, packed) in [(500, "first"), (500, "tie")] {
    bests.record(Best { seed: 7, meters, packed })
  }

  expect bests.on(7)?.packed == "first"
  bests.record(Best { seed: 7, meters: 501, packed: "longer" })
  expect bests.latest_first == [Best { seed: 7, meters: 501, packed: "longer" }]
}

test "a sea's best is the voyage that was sailed on it" {
  var bests = Bests()
  for script in [Script.idle, :three_late_holds, :one_early_hold] {
    bests.record(Best(Recording(script.sail())))
  }

  expect listed(bests) == [(7, 5012)]
  expect bests.recording_on(7) == Recording(Script.three_late_holds.sail())
    and bests.recording_on(8) is none
}
