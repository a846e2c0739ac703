fn raft_of(places: [(Int, Int)]) -> Raft {
  var raft = Raft()
  for id, (x, y) in places {
    _ = raft.attach(Bubble { id, circle: Circle { x, y, radius: 100 } })
  }

  raft
}

fn ids(bubbles: [Bubble]) -> List<Int> { bubbles.map(bubble => bubble.id).sorted() }

test "a bubble that touches nothing doesn't stick" {
  expect ids(raft_of([(270, 0), (900, 0), (470, 0)]).bubbles) == [0, 2]
}

test "a pop in a chain sets adrift all that lay beyond it" {
  var raft = raft_of([(270, 0), (470, 0), (670, 0), (870, 0), (-270, 0)])
  loss = raft.pop(1)
  expect loss.popped.id == 1
  expect ids(loss.adrift) == [2, 3]
  expect ids(raft.bubbles) == [0, 4]
}

test "a bubble stays if a newer one gives it another way to the snail" {
  var raft = raft_of([(270, 0), (470, 0), (470, 200), (290, 300), (100, 250)])
  expect raft.pop(0).adrift.is_empty()
  expect ids(raft.bubbles) == [1, 2, 3, 4]
}

test "bubbles that hold only each other drift away together" {
  var raft = raft_of([(270, 0), (470, 0), (670, 0), (570, 170)])
  expect ids(raft.pop(0).adrift) == [1, 2, 3]
  expect raft.bubbles.is_empty()
}

// A depth-first search with its own arithmetic, to compare with the raft's.
fn visit(from: Circle, bubbles: [Bubble], edit seen: Set<Int>) {
  for bubble in bubbles {
    to = bubble.circle
    gap = F64(to.x - from.x).hypot(F64(to.y - from.y)) - F64(to.radius + from.radius)
    if gap <= 20.001 and not seen.has(bubble.id) {
      seen.add(bubble.id)
      visit(to, bubbles, edit seen)
    }
  }
}

type Step = Int where -3 <= it <= 3

test "pops agree with a plain search" (places: List<(Step, Step)>, pops: List<u8>) {
  var raft = raft_of(places.map(((x, y)) => (x * 200, y * 200)))
  for choice in pops {
    if raft.bubbles.is_empty() { return }
    at = Int(choice) % raft.bubbles.size
    rest = raft.bubbles.filter(bubble => bubble.id != raft.bubbles[at].id)
    var seen = Set<Int>()
    visit(grip, rest, edit seen)

    loss = raft.pop(at)
    expect ids(raft.bubbles) == ids(rest.filter(bubble => seen.has(bubble.id)))
    expect ids(loss.adrift) == ids(rest.filter(bubble => not seen.has(bubble.id)))
  }
}
