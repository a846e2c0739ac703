import ./sailors { sail }

test "the pilot usually sees the dawn" {
  var survived = 0
  for seed in 0..40 {
    if sail(u16(seed), [40], should_seal).ending() == :saw_dawn { survived += 1 }
  }

  expect survived >= 28
}

test "a raft of small bubbles nearly always lasts, but is slow" {
  voyages = List.filled_by(20, seed => sail(u16(seed), [40], voyage => voyage.foot.air >= 150))
  expect voyages.count(voyage => voyage.ending() == :saw_dawn) >= 18
  expect voyages.all(voyage => voyage.meters < 25_000.0)
}
