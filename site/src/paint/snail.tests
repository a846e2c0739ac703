// These read the canvas's pixels back, to see what shows through the air in the foot.
import test_tabs
import ../escort { Escort }
import ../helpers { is_gold, raft_size }
import ../rules/circle { Circle }
import ../rules/foot { least_air }
import ../rules/lookout { Outlook, outlook_for, warning_ms }
import ../rules/point { center_of }
import ../rules/raft { Bubble }
import ./picture { Picture, bead_between, beads_of, on_rim }

with test_tabs

test "two bubbles, their bead and the upper one's red show through a pocket that lies over them" {
  set_time_limit(2m)
  var escort = Escort(sea: 42)
  escort.sail_until(32_000)
  escort.hold()
  picture = escort.look_at(33_500)

  voyage = picture.voyage
  (lower, upper) = (voyage.raft.bubbles[1].circle, voyage.raft.bubbles[4].circle)
  (bead, red) = (bead_between(lower, upper), on_rim(upper, -0.8, out: -100.0))
  (mouth, pocket) = (voyage.cup_from_grip(), voyage.foot.pocket_radius())
  for place in [on_rim(lower, 0.0), on_rim(upper, -0.5), bead, red] {
    expect (place - mouth).length() < F64(pocket) - 40.0
  }

  expect picture.shows_rim(lower, 0.0) and picture.shows_rim(upper, -0.5)
  expect picture.shows_bead(bead) and picture.shows_red(red)
  expect is_gold(picture.color(mouth + at(150.0, -80.0)))

  // The first dash of the gold ring starts straight ahead of its center.
  ring = voyage.next_berth() else panic("the foot has air")
  expect ring.radius == pocket and is_gold(picture.color(on_rim(ring, 18.0 / F64(ring.radius))))
  expect escort.release()?.circle == ring and raft_size(picture.tab) == 6
}

type Mark = rim | bead | red | countdown | dash | pocket

// Expects to see each mark that's in or near the foot's air, and returns those that it looked at.
// Marks are painted over one another, so it leaves out the spots where two of them meet.
fn expect_marks(picture: Picture) -> List<Mark> {
  voyage = picture.voyage
  (mouth, pocket) = (voyage.cup_from_grip(), F64(voyage.foot.pocket_radius()))
  (circles, outlook) = (voyage.raft.circles(), outlook_for(voyage))
  beads = beads_of([grip] + circles)
  var seen = List<Mark>()
  for bead in beads.filter(bead => is_in_air(bead, voyage)) {
    expect picture.shows_bead(bead)
    seen.push(:bead)
  }

  for bubble in voyage.raft.bubbles {
    (circle, is_thin) = (bubble.circle, outlook.thin.has(bubble))
    for (mark, angle, out) in spots_on(bubble, outlook, voyage) {
      place = on_rim(circle, angle, out: out)
      if not is_in_air(place, voyage) or beads.any(bead => (bead - place).length() < 65.0) {
        continue
      }

      if circles.any(other => other != circle and is_near_rim(place, other)) { continue }
      if mark == :red and pocket - 45.0 < (place - mouth).length() < pocket + 12.0 { continue }
      if mark == :rim {
        expect picture.shows_rim(circle, angle)
          or (is_thin or outlook.stranded.has(bubble))
            and picture.shows_red(on_rim(circle, angle, -14.0))
      } else {
        expect picture.shows_red(place)
      }

      seen.push(mark)
    }
  }

  for eighth in 0..8 {
    place = mouth + at(pocket - 14.0, 0.0).turned(F64(eighth) * tau / 8.0)
    if circles.any(circle => is_near_rim(place, circle)) { continue }
    if beads.any(bead => (bead - place).length() < 65.0) { continue }
    expect is_gold(picture.color(place))
    seen.push(:pocket)
  }

  seen
}

// The glow reaches this far beyond the pocket.
fn is_in_air(place: Point, voyage: Voyage) -> Bool {
  (place - voyage.cup_from_grip()).length() < F64(voyage.foot.pocket_radius()) + 350.0
}

fn is_near_rim(place: Point, circle: Circle) -> Bool {
  ((place - center_of(circle)).length() - F64(circle.radius)).abs() < 40.0
}

// Where to look at a bubble, each as an angle and a distance out from its rim.
fn spots_on(bubble: Bubble, outlook: Outlook, voyage: Voyage) -> List<(Mark, F64, F64)> {
  radius = F64(bubble.circle.radius)
  var spots = List<(Mark, F64, F64)>()
  for fifth in 0..5 {
    angle = F64(fifth) * tau / 5.0
    spots.push((:rim, angle, 0.0))
    if outlook.thin.has(bubble) {
      left = F64(voyage.ms_left(bubble)) / F64(warning_ms)
      spots.push((:red, angle, -0.6 * radius))
      spots.push((:countdown, pi / 2.0 + angle * max(left, 0.0), -14.0))
    }

    // The dashes are 36 long, and 46 apart.
    if outlook.stranded.has(bubble) {
      dash = (angle * (radius - 14.0) / 82.0).floor()
      spots.push((:dash, (82.0 * dash + 18.0) / (radius - 14.0), -14.0))
    }
  }

  spots
}

test "from dawn to dawn, the raft's marks show through the foot's air, and the pocket is gold" {
  set_time_limit(6m)
  var escort = Escort(sailor: :pilot), seen = List<Mark>()
  while escort.voyage.ending() is none {
    _ = escort.pass_frame()
    if escort.voyage.ms % 1700 == 0 and escort.voyage.foot.air >= least_air {
      seen.extend(expect_marks(escort.look()))
    }
  }

  expect escort.voyage.ending() == :saw_dawn
  for mark in Mark.all { expect seen.count(other => other == mark) >= 10 }
}
