import ./pilot { should_seal }
import ./sea { Sea }

test "a new raft is in no danger" {
  expect outlook_for(Voyage(Sea { seed: 1 })) == Outlook { thin: [], stranded: [] }
}

test "if nothing is added, what's lost in the next two seconds has been marked" {
  var voyage = Voyage(Sea { seed: u16(each(0..4)) })
  while voyage.ending() is none {
    outlook = outlook_for(voyage)
    var idle = copy voyage
    for loss in idle.advance(1980) {
      expect outlook.thin.any(bubble => bubble.id == loss.popped.id)
      for lost in loss.adrift {
        expect (outlook.thin + outlook.stranded).any(bubble => bubble.id == lost.id)
      }
    }

    voyage.hold()
    _ = voyage.advance(200)
    if should_seal(voyage) { _ = voyage.release() }
  }
}
