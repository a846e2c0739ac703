// These go through a link, to see that reading one keeps to each limit.
import ./circle { Circle, Radius }
import ./packing { Signed, pack, unpack }
import ./recording { Stay }
import ./sailors { sail }
import ./sea { Sea }
import ./track { Fix }
import ./voyage { Voyage }

test "a forged voyage can't outlast the day" {
  ms = each(180_000, 180_001)
  corners = [Fix { ms: 0, meters: 0 }, Fix { ms, meters: 9 }]
  packed = pack(Signed { recording: Recording { sea: Sea { seed: 7 }, stays: [], corners } })
  expect (unpack(packed) is none) == (ms > 180_000)
}

fn is_readable(sealed: [Stay], meters: Size = 9) -> Bool {
  launched = Recording(Voyage(Sea { seed: 7 })).stays.map(stay => Stay { ..stay, lost_ms: 0 })
  corners = [Fix { ms: 0, meters: 0 }, Fix { ms: 100_000, meters }]
  recording = Recording { sea: Sea { seed: 7 }, stays: launched + sealed, corners }
  unpack(pack(Signed { recording })) is not none
}

fn stay_of(radius: Radius, sealed_ms: Int, lost_ms: Int? = none) -> Stay {
  Stay { circle: Circle { x: 0, y: 500, radius }, sealed_ms, lost_ms }
}

test "a forged voyage is refused just past what a snail could do" {
  expect [88, 89, 346, 347].map(radius => is_readable([stay_of(radius, 90_000)]))
    == [false, true, true, false]

  // A radius of 200 takes half a second to catch, and lasts a minute under water.
  expect [90_499, 90_500].map(ms => is_readable([stay_of(89, 90_000), stay_of(200, ms)]))
    == [false, true]
  expect [61_020, 61_021].map(ms => is_readable([stay_of(200, 1000, lost_ms: ms)])) == [true, false]
  expect [39_979, 39_980, 100_000, 100_001].map(ms => is_readable([stay_of(200, ms)]))
    == [false, true, true, false]
  expect is_readable([], meters: 999_000) and not is_readable([], meters: 999_001)
}

// These seal the least air as soon as they can, or the most, and leave the bubbles to wear out.
test "a voyage with the smallest, largest or quickest bubbles reads back" {
  set_time_limit(2m)
  (air, effort_ms) = (each(least_air, most_air), each(20_000, 180_000))
  recording = Recording(sail(each(7, 42), [each(4, 20, 100)], voyage => {
    is_spilling = voyage.foot.air > 0 and not voyage.is_foot_exposed()
    voyage.ms < effort_ms and (voyage.foot.air >= air or is_spilling)
  }))

  expect unpack(pack(Signed { recording })) == Signed { recording }
}
