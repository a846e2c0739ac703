import ../rules/sea { Sea }

test "bubbles that are set adrift fall astern, and are gone in four seconds" {
  var voyage = Voyage(Sea { seed: 7 }), wake = Wake()

  // The first bubble is all that holds the fourth.
  var raft = copy voyage.raft
  wake.add_loss(raft.pop(0), voyage)
  expect wake.bursts.map(burst => burst.radius) == [190.0]
  expect wake.drifters.map(drifter => drifter.radius) == [215.0]

  for _ in 0..39 {
    before = wake.drifters[0].center.x
    _ = voyage.advance(100)
    wake.advance(voyage, 100)
    expect wake.drifters[0].center.x < before
  }

  _ = voyage.advance(100)
  wake.advance(voyage, 100)
  expect wake.drifters.is_empty() and wake.bursts.is_empty()
}
