// A snail that sails by itself, behind the title and in tests.
import ./circle { grip }
import ./foot { least_air }
import ./voyage { Voyage }

// The pilot keeps its foot cupped. It takes a whole wave's air, unless it sees a chance to add a
// bubble at the grip when those that are there are wearing thin.
pub fn should_seal(voyage: Voyage) -> Bool {
  if voyage.foot.air < least_air { return false }
  if not voyage.is_foot_exposed() { return true }
  if voyage.is_sinking() or voyage.foot.air < 2 * least_air { return false }
  sound_roots = voyage.raft.bubbles.count(bubble => {
    bubble.circle.touches(grip) and voyage.ms_left(bubble) > 12_000
  })

  sound_roots < 2 and voyage.next_berth() is some(berth) and berth.touches(grip)
}
