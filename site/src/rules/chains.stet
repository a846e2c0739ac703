// The rule about pops, proved again in the brief's own terms: chains of touching bubbles.
import ./circle { grip }
import ./raft { Bubble, Loss, Raft, is_clear_of }

// A chain starts at the snail, and runs through some of these bubbles, each touching the last.
spec fn is_chain(chain: [Bubble], bubbles: [Bubble]) -> Bool {
  chain.size > 0
    and chain[0].circle.touches(grip)
    and (every at in 1..chain.size { chain[at].circle.touches(chain[at - 1].circle) })
    and (every link in chain { bubbles.has(link) })
}

spec fn leads_to(chain: [Bubble], bubble: Bubble, bubbles: [Bubble]) -> Bool {
  is_chain(chain, bubbles) and chain[chain.size - 1] == bubble
}

// Follows the joins back from a bubble to the snail.
spec fn chain_to(bubbles: [Bubble], at: Size) -> [Bubble] {
  require at < bubbles.size
  decreases at

  bubble = bubbles[at]
  earlier =
    bubbles[..at].find_where(other => bubble.circle.touches(other.circle)) else return [bubble]
  chain_to(bubbles, earlier) + [bubble]
}

// Every bubble of every raft is joined to the snail, through bubbles of that raft.
pub proof fn every_bubble_is_joined(raft: Raft, at: Size) {
  require at < raft.bubbles.size
  claim leads_to(chain_to(raft.bubbles, at), raft.bubbles[at], raft.bubbles)
  decreases at

  bubble = raft.bubbles[at]
  if raft.bubbles[..at].find_where(other => bubble.circle.touches(other.circle)) is some(earlier) {
    every_bubble_is_joined(raft, earlier)
  }
}

// No chain through the bubbles that outlive a pop leads to one that drifted away. What this
// requires is what `Raft.pop` claims.
pub proof fn no_joined_bubble_drifts(raft: Raft, loss: Loss, chain: [Bubble]) {
  require every bubble in loss.adrift { is_clear_of(bubble.circle, raft.bubbles) }
  require is_chain(chain, raft.bubbles + loss.adrift)
  claim not loss.adrift.has(chain[chain.size - 1])
  decreases chain.size

  if chain.size > 1 { no_joined_bubble_drifts(raft, loss, chain[..chain.size - 1]) }
}
