// The raft: the bubbles that are joined to the snail, and what happens when one of them pops.
import ./circle { Circle, grip, holds_together }
import ./hull { lift_of }

// A bubble pops when its `wear` reaches its lifespan.
pub data Bubble { key id: Int, circle: Circle, wear: Int = 0 }

// Each bubble touches the snail's grip or a bubble before it in the list. So from any bubble, a
// chain of touching bubbles leads back to the snail.
pub type Raft { pub readonly bubbles: List<Bubble> }
  claim is_rooted(@bubbles)

// What a pop took from the raft.
pub data Loss { popped: Bubble, adrift: List<Bubble> }

pub spec fn is_rooted(bubbles: [Bubble]) -> Bool {
  every at in 0..bubbles.size {
    bubbles[at].circle.touches(grip)
      or any earlier in 0..at { bubbles[at].circle.touches(bubbles[earlier].circle) }
  }
}

// Whether the circle touches neither the snail nor any of these bubbles.
pub spec fn is_clear_of(circle: Circle, bubbles: [Bubble]) -> Bool {
  not circle.touches(grip) and every other in bubbles { not circle.touches(other.circle) }
}

pub spec fn circles_of(bubbles: [Bubble]) -> [Circle] { bubbles.map(bubble => bubble.circle) }

// All that there is to a bubble, apart from its wear.
pub spec fn identities(bubbles: [Bubble]) -> [(Int, Circle)] {
  bubbles.map(bubble => (bubble.id, bubble.circle))
}

pub fn Raft.new() -> Raft {
  claim result.bubbles.is_empty()

  Raft { bubbles: [] }
}

// Returns false, and changes nothing, if the bubble has nothing to stick to.
pub fn Raft.attach(edit self, bubble: Bubble) -> Bool {
  claim result == not is_clear_of(bubble.circle, old @bubbles)
  claim @bubbles == if result { old @bubbles + [bubble] } else { old @bubbles }

  if not sticks_to(bubble.circle, @bubbles) { return false }
  @bubbles.push(bubble)
  true
}

pub fn Raft.pop(edit self, at: Size) -> Loss {
  require at < @bubbles.size
  claim result.popped == (old @bubbles)[at]

  // Every other bubble either stays or drifts away, just as it was.
  claim is_permutation(@bubbles + result.adrift, (old @bubbles)[..at] + (old @bubbles)[at + 1..])
  claim is_permutation(
    circles_of(@bubbles) + circles_of(result.adrift) + [result.popped.circle],
    circles_of(old @bubbles),
  )

  // Those that drift away have no connection left. Those that stay have one, as in any Raft.
  claim every bubble in result.adrift { is_clear_of(bubble.circle, @bubbles) }

  // Neither the popped bubble nor those adrift go on holding the snail up.
  claim @lift() == old @lift() - lift_of(result.popped.circle) - total_lift(result.adrift)

  var loose = copy @bubbles
  popped = loose.remove(at)
  @bubbles = gather_joined(edit loose)
  Loss { popped, adrift: loose }
}

// Works outward from the snail, taking from `loose` every bubble that can be reached.
fn gather_joined(edit loose: List<Bubble>) -> List<Bubble> {
  claim is_rooted(result)
  claim is_permutation(result + loose, old loose)
  claim every bubble in loose { is_clear_of(bubble.circle, result) }

  var joined = List<Bubble>()
  while loose.find_where(bubble => sticks_to(bubble.circle, joined)) is some(at) {
    // Each bubble that's taken touches the snail or one taken before it, which keeps the order.
    invariant is_rooted(joined)

    joined.push(loose.remove(at))
  }

  joined
}

fn sticks_to(circle: Circle, bubbles: [Bubble]) -> Bool {
  circle.touches(grip) or bubbles.any(other => circle.touches(other.circle))
}

pub fn Raft.circles(self) -> List<Circle> {
  claim result == circles_of(@bubbles) and holds_together(result)

  @bubbles.map(bubble => bubble.circle)
}

// The most weight that the raft can bear.
pub fn Raft.lift(self) -> Int {
  claim result == @bubbles.sum(bubble => bubble.circle.radius * bubble.circle.radius)

  total_lift(@bubbles)
}

fn total_lift(bubbles: [Bubble]) -> Int { bubbles.sum(bubble => lift_of(bubble.circle)) }

pub fn Raft.weather(edit self, wear_of: pure fn(Circle) -> Size) {
  claim @circles() == old @circles() and identities(@bubbles) == identities(old @bubbles)
  claim @bubbles.size == old @bubbles.size and every at, before in old @bubbles {
    @bubbles[at].wear == before.wear + wear_of(before.circle)
  }

  @bubbles = @bubbles.map(bubble => Bubble { ..bubble, wear: bubble.wear + wear_of(bubble.circle) })
}
