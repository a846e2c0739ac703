fn cupped_for(above_ms: Size, below_ms: Size = 0) -> Foot {
  var foot = Foot()
  foot.cup()
  foot.advance(above_ms, true)
  foot.advance(below_ms, false)
  foot
}

fn sealed(take foot: Foot) -> Radius? { foot.seal() }

test "a longer exposure makes a larger bubble, until the foot is full" {
  expect sealed(cupped_for(125)) == 100
  expect sealed(cupped_for(500)) == 200
  expect sealed(cupped_for(1125)) == 300
  expect sealed(cupped_for(1500)) == 346 and sealed(cupped_for(60_000)) == 346
}

test "air spills under water" {
  expect sealed(cupped_for(1125, below_ms: 625)) == 200
  expect sealed(cupped_for(500, below_ms: 500)) is none
}

test "a wisp of air makes no bubble" {
  expect sealed(cupped_for(99)) is none and sealed(cupped_for(100)) == 89
}

test "an open foot catches nothing" {
  var foot = Foot()
  foot.advance(500, true)
  expect foot.air == 0
}

test "the foot can't reach up again until it has pressed its bubble on" {
  var foot = cupped_for(500)
  expect foot.stretch() == 1.0
  _ = foot.seal()
  foot.cup()
  foot.advance(320, false)
  expect foot.stretch() == 0.0
  foot.advance(80, false)
  expect foot.stretch() == 0.5
}
