import ./rules/circle { Circle, grip }
import ./rules/pilot { should_seal }
import ./rules/pose { foot_x }
import ./rules/sea { Sea }

fn said(voyage: Voyage) -> Text { advice_for(voyage)?.text else "" }

test "the first lesson follows the foot through a wave" {
  var voyage = Voyage(Sea { seed: 7 })
  expect said(voyage).starts_with("Press and hold")
  voyage.hold()
  expect said(voyage).starts_with("Keep holding")
  _ = voyage.advance(1200)
  expect said(voyage).starts_with("Your foot is filling")
  _ = voyage.advance(900)
  expect said(voyage).starts_with("Let go!")
}

test "sinking comes before any lesson" {
  var voyage = Voyage(Sea { seed: 7 })
  while not voyage.is_sinking() { _ = voyage.advance(100) }
  expect advice_for(voyage) is some(advice) and advice.is_urgent and advice.text.contains("sinking")
}

test "a whole voyage has lessons, warnings, forecasts and some quiet" {
  var voyage = Voyage(Sea { seed: 7 }), heard = Set<Text>()
  while voyage.ending() is none {
    voyage.hold()
    _ = voyage.advance(100)
    if should_seal(voyage) { _ = voyage.release() }
    heard.add(said(voyage))
  }

  for part in ["Longer holds", "The dashed ring", "The trade wind", "will drift off", "passing"] {
    expect any line in heard { line.contains(part) }
  }

  expect heard.has("")
}

fn left_alone(ms: Size) -> Voyage {
  var voyage = Voyage(Sea { seed: 7 })
  _ = voyage.advance(ms)
  voyage
}

fn warns_of_sinking(voyage: Voyage) -> Bool {
  advice_for(voyage) is some(advice) and advice.is_urgent and advice.text.contains("about to sink")
}

test "one red bubble that would sink the snail comes before the first lesson" {
  expect said(left_alone(20_000)) == "Press and hold as a golden crest reaches you."
  voyage = left_alone(43_000)
  outlook = outlook_for(voyage)
  expect outlook.thin.size == 1 and outlook.stranded.is_empty() and not voyage.is_sinking()
  expect warns_of_sinking(voyage)
}

// Sails with a player who takes each whole crest while Float is under `tenths`, and looks at every
// frame. The lowest marks wait for a rescue each time.
fn watch_voyage(seed: u16, tenths: Int, look: fn(Voyage)) {
  var voyage = Voyage(Sea { seed })
  while voyage.ending() is none {
    look(voyage)
    is_short = 10 * voyage.raft.lift() < tenths * weight_at(voyage.ms)
    if is_short and voyage.is_gold_at(foot_x) { voyage.hold() } else { _ = voyage.release() }
    _ = voyage.advance(100)
  }
}

// The lift of the bubbles that can be reached from the snail without passing through a red one.
fn lift_without_red(voyage: Voyage) -> Int {
  var reached: List<Circle> = [grip]
  for _ in voyage.raft.bubbles {
    for bubble in voyage.raft.bubbles {
      if voyage.ms_left(bubble) < 7000 or reached.has(bubble.circle) { continue }
      if reached.any(other => other.touches(bubble.circle)) { reached.push(bubble.circle) }
    }
  }

  reached[1..].sum(circle => circle.radius * circle.radius)
}

test "a snail is told that it's about to sink just when it's afloat by its red bubbles" (
  seed: u16,
) {
  watch_voyage(seed, each(0, 10, 15, 40), voyage => {
    is_doomed = lift_without_red(voyage) < weight_at(voyage.ms)
    expect warns_of_sinking(voyage) == (is_doomed and not voyage.is_sinking())
  })
}

fn gives_up(voyage: Voyage) -> Bool { said(voyage).contains("out of reach") }

test "a sinking snail is told to catch air until the last gold, and then that it's out of reach" {
  for ms in [47_000, 50_000, 50_500] { expect said(left_alone(ms)).contains("Catch all the air") }
  for ms in [50_700, 52_000] { expect gives_up(left_alone(ms)) }
}

// The most air that the foot has from now on, and whether any gold comes to it, if it's kept cupped
// and each frame takes `frame_ms`.
fn hold_on(take voyage: Voyage, frame_ms: Size) -> (Int, Bool) {
  var most_air: Int = 0, meets_gold = false
  voyage.hold()
  while voyage.ending() is none {
    most_air = max(most_air, voyage.foot.air)
    meets_gold = meets_gold or voyage.is_gold_at(foot_x)
    _ = voyage.advance(frame_ms)
  }

  (most_air, meets_gold)
}

test "the coach gives up once no air can be had, and never on a snail that could seal a bubble" (
  seed: u16,
) {
  watch_voyage(seed, each(0, 10, 40), voyage => {
    if not voyage.is_sinking() {
      expect not gives_up(voyage)
    } else if gives_up(voyage) {
      for frame_ms in [7, 17, 100] { expect hold_on(voyage, frame_ms).0 < least_air }
    } else {
      expect voyage.foot.air >= least_air or hold_on(voyage, 20).1
    }
  })
}

test "the coach doesn't give up while the foot still has the air from the last crest" {
  var voyage = left_alone(49_000)
  voyage.hold()
  _ = voyage.advance(1700)
  expect voyage.foot.air >= least_air and not hold_on(voyage, 20).1
  while voyage.ending() is none {
    expect gives_up(voyage) == (voyage.foot.air < least_air)
    _ = voyage.advance(20)
  }
}
