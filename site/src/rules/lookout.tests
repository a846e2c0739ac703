import ./pilot { should_seal }
import ./sailors { Sailor }
import ./sea { Sea }

test "a new raft is in no danger" {
  expect outlook_for(Voyage(Sea { seed: 1 }))
    == Outlook { thin: [], stranded: [], lift_left: 173_725 }
}

test "if nothing is added, what's lost in the next two seconds has been marked" {
  var voyage = Voyage(Sea { seed: u16(each(0..4)) })
  while voyage.ending() is none {
    outlook = outlook_for(voyage)
    var idle = copy voyage
    for loss in idle.advance(1980) {
      expect outlook.thin.any(bubble => bubble.id == loss.popped.id)
      for lost in loss.adrift {
        expect (outlook.thin + outlook.stranded).any(bubble => bubble.id == lost.id)
      }
    }

    voyage.hold()
    _ = voyage.advance(200)
    if should_seal(voyage) { _ = voyage.release() }
  }
}

// This is just before the pilot first loses any bubbles that way.
test "the stranded bubbles are those that do drift once the thin ones have popped" {
  var voyage = Voyage(Sea { seed: 7 })
  Sailor.pilot.sail_until(edit voyage, 38_800)
  outlook = outlook_for(voyage)
  var adrift = List<Bubble>()
  while voyage.raft.bubbles.any(bubble => ids(outlook.thin).has(bubble.id)) {
    adrift.extend(voyage.advance(20).flat_map(loss => loss.adrift))
  }

  expect ids(voyage.raft.bubbles) == [0, 1] and outlook.stranded.size == 7
  expect ids(outlook.stranded) == ids(adrift).filter(id => not ids(outlook.thin).has(id))
}

fn ids(bubbles: [Bubble]) -> List<Int> { bubbles.map(bubble => bubble.id).sorted() }

test "in steady weather, a bubble pops when its countdown ends" {
  var voyage = Voyage(Sea { seed: 7 })
  _ = voyage.advance(35_000)
  due_ms = voyage.ms + voyage.ms_left(voyage.raft.bubbles[4])
  expect voyage.advance(3000).map(loss => loss.popped.id) == [4]
  expect (voyage.log[1].ms - due_ms).abs() <= 40
}
