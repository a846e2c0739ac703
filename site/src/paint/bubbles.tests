// These read the canvas's pixels back, to see that the raft on the screen is the one in the rules.
import test_tabs
import ../escort { Escort }
import ../rules/lookout { outlook_for }
import ./picture { Picture, beads_of }

with test_tabs

// A thin bubble's rim is under its countdown, and guides.tests looks for those.
fn expect_raft(picture: Picture) {
  (raft, thin) = (picture.voyage.raft, outlook_for(picture.voyage).thin)
  for bubble in raft.bubbles.filter(bubble => not thin.has(bubble)) {
    center = picture.in_world(center_of(bubble.circle))
    expect picture.shows_bubble(center, F64(bubble.circle.radius))
  }

  for bead in beads_of([grip] + raft.circles()) { expect picture.shows_bead(bead) }
}

test "the first raft is drawn with a bead at each join, while the foot is empty" {
  var escort = Escort()
  expect_raft(escort.look_at(200))
}

test "a large raft is drawn whole, with a bead at each join" {
  set_time_limit(3m)
  var escort = Escort(sailor: :pilot)
  expect_raft(escort.look_at(35_000))
  expect escort.voyage.raft.bubbles.size > 15
}
