import ./logbook { totals_of }
import ./pilot { should_seal }
import ./sailors { Script, are_same_bubbles, is_greedy_for_seal, sail }
import ./weather { voyage_ms }

// This leaves room for the rest of the longest link, which is "/?sea=65535&challenge=".
const longest_packed = 4000 - 22

const alphabet = "ABCDEFGHIJKLMNOPQRSTUVWXYZabcdefghijklmnopqrstuvwxyz0123456789-_"

// No name has more bytes.
const longest_name: Name = "🐌".repeat(24)

test "a voyage that was packed by the first version still opens" {
  packed = "AAeKbzrQACmYQkAB2MIu-fmdnz0mniji-5Hi90BTvzAJp92GgCAALDY2l7AEAAVpQ-JWAFAewnWAKmAF"
    + "w68WyJNaAEiU2UWVMcSB7pu0m5xFgEMUdW4"
  recording = unpack(packed)?.recording else panic("it can't be read")
  expect recording.sea.seed == 7 and recording.end() == Fix { ms: 55_220, meters: 3344 }
  expect [0, 1599, 1600, 55_220].map(ms => recording.raft_at(ms).size) == [5, 5, 6, 2]
  expect recording.stays[0].circle == Circle { x: -391, y: 109, radius: 190 }
  expect recording.stays[5]
    == Stay { circle: Circle { x: 722, y: 743, radius: 268 }, sealed_ms: 1600, lost_ms: 32_140 }
}

test "any voyage reads back just as it was, and fits in a link" (seed: u16, frame: u8, greed: u8) {
  set_time_limit(2m)
  recording = Recording(sail(seed, [4 + Int(frame) % 97], voyage => {
    voyage.foot.air >= 100 + 5 * Int(greed) or should_seal(voyage)
  }))

  packed = pack(Signed { recording })
  expect unpack(packed) == Signed { recording } and packed.size <= longest_packed
}

test "any name reads back with its voyage" (letters: List<Char>) {
  sender = name_in(letters.map(letter => "{letter}").join("").first_chars(24))
  recording = Recording(each(Script.idle, Script.one_early_hold, Script.three_late_holds).sail())
  expect unpack(pack(Signed { recording, sender })) == Signed { recording, sender }
}

test "a day of as many bubbles as can be sealed, at 60 frames a second, keeps every raft" {
  voyage = sail(42, [17, 16, 17], is_greedy_for_seal)
  expect voyage.ending() == :saw_dawn and totals_of(voyage.log).sealed > 110
  packed = pack(Signed { recording: Recording(voyage) })
  expect packed.size <= longest_packed
  recording = unpack(packed)?.recording else panic("it can't be read")
  for entry in voyage.log {
    // A raft that's replaced in the same millisecond has no time of its own.
    last = voyage.log.last_where(other => other.ms == entry.ms) else panic("it's in the log")
    expect are_same_bubbles(recording.raft_at(entry.ms), last.circles)
  }

  expect F64(recording.end().meters) == voyage.meters.floor()
}

// A search for the busiest voyage found 150 seals. The fastest voyages have under 130 corners.
test "a voyage that's twice as busy as any that has been sailed still fits in a link" {
  circle = Circle { x: -2000, y: 2000, radius: 256 }
  stays =
    List.filled_by(300, at => Stay { circle, sealed_ms: 600 * at, lost_ms: 600 * at + 60_000 })
  corners = List.filled_by(181, at => Fix { ms: 1000 * at, meters: 600 * at })
  recording = Recording { sea: Sea { seed: 65_535 }, stays, corners }
  expect pack(Signed { recording, sender: longest_name }).size <= longest_packed
}

test "a voyage can't be read if it's cut anywhere, or if any character is changed or added" {
  sender = name_in(each("", "Ann", "Zoë & 海 #1 🐌"))
  packed = pack(Signed { recording: Recording(Script.three_late_holds.sail()), sender })
  expect unpack(packed) is not none
  for at in 0..packed.size {
    expect unpack(packed[..at]) is none and unpack(packed[at + 1..]) is none
    for other in "{alphabet}=+/ .é".chars {
      changed = "{packed[..at]}{other}{packed[at + 1..]}"
      expect changed == packed or unpack(changed) is none
      expect unpack("{packed}{other}") is none
    }
  }
}

// The bytes of a real voyage's link, without their checksum.
fn real_body() -> List<u8> {
  packed = pack(Signed { recording: Recording(Script.one_early_hold.sail()) })
  bytes = codec.from_base64_exact(packed, codec.base64_url_safe) else panic("it's base64")
  bytes[..bytes.size - checksum_size]
}

fn with_checksum(body: [u8]) -> Text {
  var bytes = concat([body])
  bytes.put_be32(crc.crc32(0, body))
  codec.base64_url(bytes)
}

test "a forged voyage is refused, or else has a distance at every moment of one day" (
  changes: List<(u8, u8)>,
  ms: u32,
) {
  var body = real_body()
  expect unpack(with_checksum(body)) is not none
  for (at, byte) in changes[..min(changes.size, 2)] { body[at % body.size] = byte }
  recording = unpack(with_checksum(body))?.recording else return
  expect recording.end().ms <= voyage_ms
  expect 0.0 <= recording.meters_at(ms) <= F64(recording.end().meters)
}

test "a forged name is refused if it's too long, blank, two lines or not text" {
  body = real_body()
  expect unpack(with_checksum(concat([body, longest_name])))?.sender == longest_name
  for name in [concat(["a".repeat(25)]), concat(["  "]), concat(["a\nb"]), [0x41, 0xff]] {
    expect unpack(with_checksum(concat([body, name]))) is none
  }
}
