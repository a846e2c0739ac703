// What the passing of time may do to a raft, in the words that a voyage's claims use.
import ./raft { Bubble, Loss, identities, is_clear_of }
import ./wear { lifespan }

pub spec fn is_worn_out(bubble: Bubble) -> Bool { bubble.wear >= lifespan(bubble.circle.radius) }

// Each bubble has either stayed or is named in just one loss. Those that drifted touch neither the
// snail nor what stayed.
pub spec fn accounts_for(losses: [Loss], before: [Bubble], after: [Bubble]) -> Bool {
  opaque
  is_permutation(identities(after) + identities(lost_in(losses)), identities(before))
    and (every loss in losses {
      every bubble in loss.adrift { is_clear_of(bubble.circle, after) }
    })
}

// Each bubble that stayed has worn for all of this time, and none has worn at more than ten times
// the rate under water.
pub spec fn has_worn_for(ms: Int, losses: [Loss], before: [Bubble], after: [Bubble]) -> Bool {
  opaque
  ms >= 0
    and (every bubble in after { has_aged(bubble, before, 100 * ms, 1000 * ms) })
    and (every loss in losses { has_aged(loss.popped, before, 0, 1000 * ms) })
}

spec fn has_aged(bubble: Bubble, before: [Bubble], least: Int, most: Int) -> Bool {
  any younger in before {
    younger.id == bubble.id
      and younger.circle == bubble.circle
      and least <= bubble.wear - younger.wear <= most
  }
}

spec fn lost_in(losses: [Loss]) -> [Bubble] { losses.flat_map(loss => [loss.popped] + loss.adrift) }

// What this requires is what `Raft.pop` claims.
pub proof fn pop_is_accounted_for(loss: Loss, before: [Bubble], after: [Bubble]) {
  require is_permutation(after + [loss.popped] + loss.adrift, before)
  require every bubble in loss.adrift { is_clear_of(bubble.circle, after) }
  claim accounts_for([loss], before, after) and has_worn_for(0, [loss], before, after)

  prove lost_in([loss]) == [loss.popped] + loss.adrift

  permutation_map(after + lost_in([loss]), before, bubble => (bubble.id, bubble.circle))
}

// These two carry a claim about one step or one pop over to a run of them.
pub proof fn accounts_add_up(
  early: [Loss],
  late: [Loss],
  first: [Bubble],
  middle: [Bubble],
  last: [Bubble],
) {
  require accounts_for(early, first, middle), accounts_for(late, middle, last)

  about accounts_for(early, first, middle), accounts_for(late, middle, last)
  claim accounts_for(early + late, first, last)
}

pub proof fn wear_adds_up(
  early_ms: Int,
  late_ms: Int,
  early: [Loss],
  late: [Loss],
  first: [Bubble],
  middle: [Bubble],
  last: [Bubble],
) {
  require has_worn_for(early_ms, early, first, middle), has_worn_for(late_ms, late, middle, last)

  about has_worn_for(early_ms, early, first, middle), has_worn_for(late_ms, late, middle, last)
  claim has_worn_for(early_ms + late_ms, early + late, first, last)
}
