// Warns of the pops that are coming and what they would take with them, and of the last crest.
import ./foot { least_air }
import ./pose { foot_x }
import ./raft { Bubble, Raft, is_clear_of }
import ./voyage { Voyage, longest_step_ms }

// This is time enough for two or three waves.
pub const warning_ms = 7000

// `thin` bubbles are about to pop, and if nothing is added, the `stranded` will then drift away.
// `lift_left` is what the rest can bear.
pub data Outlook { thin: List<Bubble>, stranded: List<Bubble>, lift_left: Int }

pub fn outlook_for(voyage: Voyage) -> Outlook {
  claim result.thin == voyage.raft.bubbles.filter(bubble => voyage.ms_left(bubble) < 7000)

  // Each other bubble is either stranded, or part of a raft that holds together without the thin
  // ones. No stranded bubble touches that raft or the snail.
  claim any safe: Raft {
    is_permutation(safe.bubbles + result.stranded, without(voyage.raft.bubbles, result.thin))
      and every bubble in result.stranded { is_clear_of(bubble.circle, safe.bubbles) }
      and result.lift_left == safe.lift()
  }

  thin = voyage.raft.bubbles.filter(bubble => voyage.ms_left(bubble) < warning_ms)
  var trial = copy voyage.raft, adrift = List<Bubble>()
  while trial.bubbles.find_where(bubble => thin.has(bubble)) is some(at) {
    invariant is_permutation(
      without(trial.bubbles, thin) + without(adrift, thin),
      without(voyage.raft.bubbles, thin),
    )
    invariant every bubble in adrift { is_clear_of(bubble.circle, trial.bubbles) }

    adrift.extend(trial.pop(at).adrift)
  }

  stranded = adrift.filter(bubble => not thin.has(bubble))
  Outlook { thin, stranded, lift_left: trial.lift() }
}

spec fn without(bubbles: [Bubble], thin: [Bubble]) -> [Bubble] {
  bubbles.filter(bubble => not thin.has(bubble))
}

// Whether a sinking snail has no bubble left to seal. Nothing but a seal changes how it goes down,
// so this sails a copy to its end. A crest that's gold while it's ahead may not be when it arrives.
pub fn is_air_out_of_reach(voyage: Voyage) -> Bool {
  claim if result { voyage.is_sinking() and voyage.foot.air < least_air }

  if not voyage.is_sinking() or voyage.foot.air >= least_air { return false }
  var trial = copy voyage
  while trial.ending() is none {
    if trial.is_gold_at(foot_x) { return false }

    // Each frame looks at the same moments, so the answer doesn't flicker over a sliver of gold.
    _ = trial.advance(longest_step_ms - trial.ms % longest_step_ms)
  }

  true
}
