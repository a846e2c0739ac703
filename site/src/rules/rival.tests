import ./sailors { Sailor, Script, are_same_bubbles }
import ./sea { Sea }

test "a voyage that races itself stays level, has the same raft and hangs just as deep" {
  script = each(Script.idle, Script.one_early_hold, Script.three_late_holds)
  var voyage = Voyage(Sea { seed: 7 }), rival = Rival(Recording(script.sail()), :own)
  while voyage.ending() is none {
    Sailor.scripted(script).pass_frame(edit voyage)
    rival.keep_up_with(voyage)
    expect rival.lead.abs() <= 5.0 and rival.pose.depth.is_near(voyage.pose.depth, 100.0)
    expect rival.pose.tilt.is_near(voyage.pose.tilt, 0.1)

    // A seal that's due at this moment is already in the recording.
    is_due = script.holds().any(hold => hold.1 == voyage.ms)
    expect is_due or are_same_bubbles(rival.raft(), voyage.raft.circles())
  }
}

test "a rival that sank goes down then, stays where it was lost, and never comes up" {
  var voyage = Voyage(Sea { seed: 7 }), rival = Rival(Recording(Script.idle.sail()), :own)
  while voyage.ending() is none {
    depth_before = rival.pose.depth
    Sailor.scripted(:three_late_holds).pass_frame(edit voyage)
    rival.keep_up_with(voyage)
    if voyage.ms < 45_000 { expect rival.pose.depth < 400.0 }
    if voyage.ms > 45_200 { expect rival.pose.depth > depth_before }
    if voyage.ms > 53_100 { expect rival.pose.depth > 1500.0 }
    if voyage.ms > 53_200 { expect rival.lead == voyage.meters - 2423.0 }
  }
}
