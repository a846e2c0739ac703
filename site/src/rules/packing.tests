import ./logbook { totals_of }
import ./pilot { should_seal }
import ./sailors { Script, are_same_bubbles, is_greedy_for_seal, sail }
import ./voyage { Voyage }

// This leaves room for the rest of the longest link, which is "/?sea=65535&challenge=".
const longest_packed = 4000 - 22

const alphabet = "ABCDEFGHIJKLMNOPQRSTUVWXYZabcdefghijklmnopqrstuvwxyz0123456789-_"

// No name has more bytes.
const longest_name: Name = "🐌".repeat(24)

test "a voyage that was packed by the first version still opens" {
  packed = "AAeKbzrQACmYQkAB2MIu-fmdnz0mniji-5Hi90BTvzAJp92GgCAALDY2l7AEAAVpQ-JWAFAewnWAKmAF"
    + "w68WyJNaAEiU2UWVMcSB7pu0m5xFgEMUdW4"
  recording = unpack(packed) else panic("it can't be read")
  expect recording.sea.seed == 7 and recording.end() == Fix { ms: 55_220, meters: 3344 }
  expect [0, 1599, 1600, 55_220].map(ms => recording.raft_at(ms).size) == [5, 5, 6, 2]
  expect recording.stays[0].circle == Circle { x: -391, y: 109, radius: 190 }
  expect recording.stays[5]
    == Stay { circle: Circle { x: 722, y: 743, radius: 268 }, sealed_ms: 1600, lost_ms: 32_140 }
}

test "any voyage reads back just as it was, and fits in a link" (seed: u16, frame: u8, greed: u8) {
  set_time_limit(2m)
  recording = Recording(sail(seed, [4 + Int(frame) % 97], voyage => {
    voyage.foot.air >= 100 + 5 * Int(greed) or should_seal(voyage)
  }))

  packed = pack(recording)
  expect unpack(packed) == recording and packed.size <= longest_packed
}

test "any name reads back with its voyage" (letters: List<Char>) {
  sender = name_in(letters.map(letter => "{letter}").join("").first_chars(24))
  recording = Recording(each(Script.idle, Script.one_early_hold, Script.three_late_holds).sail())
  expect unpack_signed(pack(recording, sender: sender)) == Signed { recording, sender }
}

test "a day of as many bubbles as can be sealed, at 60 frames a second, keeps every raft" {
  voyage = sail(42, [17, 16, 17], is_greedy_for_seal)
  expect voyage.ending() == :saw_dawn and totals_of(voyage.log).sealed > 110
  packed = pack(Recording(voyage))
  expect packed.size <= longest_packed
  recording = unpack(packed) else panic("it can't be read")
  for entry in voyage.log {
    // A raft that's replaced in the same millisecond has no time of its own.
    last = voyage.log.last_where(other => other.ms == entry.ms) else panic("it's in the log")
    expect are_same_bubbles(recording.raft_at(entry.ms), last.circles)
  }

  expect F64(recording.end().meters) == voyage.meters.floor()
}

// A search for the busiest voyage found 150 seals. The fastest voyages have under 130 corners.
test "a voyage that's twice as busy as any that has been sailed still fits in a link" {
  circle = Circle { x: -2000, y: 2000, radius: 256 }
  stays =
    List.filled_by(300, at => Stay { circle, sealed_ms: 600 * at, lost_ms: 600 * at + 60_000 })
  corners = List.filled_by(181, at => Fix { ms: 1000 * at, meters: 600 * at })
  recording = Recording { sea: Sea { seed: 65_535 }, stays, corners }
  expect pack(recording, sender: longest_name).size <= longest_packed
}

test "a voyage can't be read if it's cut anywhere, or if any character is changed or added" {
  packed = pack(
    Recording(Script.three_late_holds.sail()),
    sender: name_in(each("", "Ann", "Zoë & 海 #1 🐌")),
  )
  expect unpack(packed) is not none
  for at in 0..packed.size {
    expect unpack(packed[..at]) is none and unpack(packed[at + 1..]) is none
    for other in "{alphabet}=+/ .é".chars {
      changed = "{packed[..at]}{other}{packed[at + 1..]}"
      expect changed == packed or unpack(changed) is none
      expect unpack("{packed}{other}") is none
    }
  }
}

fn with_checksum(body: [u8]) -> Text {
  var bytes = concat([body])
  bytes.put_be32(crc.crc32(0, body))
  codec.base64_url(bytes)
}

test "a forged voyage is refused, or else has a distance at every moment of one day" (
  changes: List<(u8, u8)>,
  ms: u32,
) {
  var body = codec.from_base64_exact(
    pack(Recording(Script.one_early_hold.sail())),
    codec.base64_url_safe,
  ) else panic("it's base64")
  body.truncate(body.size - checksum_size)
  expect unpack(with_checksum(body)) is not none
  for (at, byte) in changes[..min(changes.size, 2)] { body[at % body.size] = byte }
  recording = unpack(with_checksum(body)) else return
  expect recording.end().ms <= voyage_ms
  expect 0.0 <= recording.meters_at(ms) <= F64(recording.end().meters)
}

test "a forged voyage can't outlast the day" {
  ms = each(180_000, 180_001)
  corners = [Fix { ms: 0, meters: 0 }, Fix { ms, meters: 9 }]
  packed = pack(Recording { sea: Sea { seed: 7 }, stays: [], corners })
  expect (unpack(packed) is none) == (ms > 180_000)
}

fn is_readable(sealed: [Stay], meters: Size = 9) -> Bool {
  launched = Recording(Voyage(Sea { seed: 7 })).stays.map(stay => Stay { ..stay, lost_ms: 0 })
  corners = [Fix { ms: 0, meters: 0 }, Fix { ms: 100_000, meters }]
  unpack(pack(Recording { sea: Sea { seed: 7 }, stays: launched + sealed, corners })) is not none
}

fn stay_of(radius: Radius, sealed_ms: Int, lost_ms: Int? = none) -> Stay {
  Stay { circle: Circle { x: 0, y: 500, radius }, sealed_ms, lost_ms }
}

test "a forged voyage is refused just past what a snail could do" {
  expect [88, 89, 346, 347].map(radius => is_readable([stay_of(radius, 90_000)]))
    == [false, true, true, false]

  // A radius of 200 takes half a second to catch, and lasts a minute under water.
  expect [90_499, 90_500].map(ms => is_readable([stay_of(89, 90_000), stay_of(200, ms)]))
    == [false, true]
  expect [61_020, 61_021].map(ms => is_readable([stay_of(200, 1000, lost_ms: ms)])) == [true, false]
  expect [39_979, 39_980, 100_000, 100_001].map(ms => is_readable([stay_of(200, ms)]))
    == [false, true, true, false]
  expect is_readable([], meters: 999_000) and not is_readable([], meters: 999_001)
}

// These seal the least air as soon as they can, or the most, and leave the bubbles to wear out.
test "a voyage with the smallest, largest or quickest bubbles reads back" {
  set_time_limit(2m)
  (air, effort_ms) = (each(least_air, most_air), each(20_000, 180_000))
  recording = Recording(sail(each(7, 42), [each(4, 20, 100)], voyage => {
    is_spilling = voyage.foot.air > 0 and not voyage.is_foot_exposed()
    voyage.ms < effort_ms and (voyage.foot.air >= air or is_spilling)
  }))

  expect unpack(pack(recording)) == recording
}

test "a forged name is refused if it's too long, blank, two lines or not text" {
  packed = codec.from_base64_exact(
    pack(Recording(Script.one_early_hold.sail())),
    codec.base64_url_safe,
  ) else panic("it's base64")
  body = packed[..packed.size - checksum_size]
  expect unpack_signed(with_checksum(concat([body, longest_name])))?.sender == longest_name
  for name in [concat(["a".repeat(25)]), concat(["  "]), concat(["a\nb"]), [0x41, 0xff]] {
    expect unpack_signed(with_checksum(concat([body, name]))) is none
  }
}
