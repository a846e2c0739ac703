// A recording as a short text, for a link or the browser's storage. Old links and bests have to go
// on opening, so this format can only be added to.
import codec
import crc
import cursor/bits { Reader, Writer }
import ./circle { Circle, Coordinate, Radius }
import ./names { Name, name_in }
import ./plausible { is_plausible }
import ./recording { Recording, Stay }
import ./sea { Sea }
import ./track { Fix }

// A number is written as its lowest `bits`, after a run of zeros that counts the rest. So a usual
// one is short, and any can be written.
table Field   | bits: Int {
  count       | 7
  sealed_ms   | 9
  lifetime_ms | 15
  place       | 11
  radius      | 7
  leg_ms      | 10
  leg_meters  | 8
}

const checksum_size = 4

// A link may also say who sent it. A saved best never does.
pub data Signed { recording: Recording, sender: Name? = none }

// A name is the bytes between the recording and the checksum, so that it can't be cut off or
// changed unnoticed.
pub fn pack(signed: Signed) -> Text {
  Signed { recording, sender } = signed
  var writer = Writer()
  writer.put(recording.sea.seed, 16)
  put_corners(edit writer, recording.corners)
  put_stays(edit writer, recording.stays)
  var bytes = writer.finish()
  if sender is some(name) { bytes.extend(name) }
  bytes.put_be32(crc.crc32(0, bytes))
  codec.base64_url(bytes)
}

// The checksum catches any one character that's changed, and all but one in four billion cuts in a
// name. The counts catch any cut before that.
pub fn unpack(packed: Str) -> Signed? {
  bytes = try codec.from_base64_exact(packed, codec.base64_url_safe)
  if bytes.size < checksum_size { return none }
  body = bytes[..bytes.size - checksum_size]
  if bytes.be32(body.size) != crc.crc32(0, body) { return none }
  read_signed(body) catch _ { none }
}

// Something that has the right checksum, but can't be from a voyage.
type Forged {}

fn read_signed(body: [u8]) -> Signed {
  var reader = bits.reader(body)
  sea = Sea { seed: u16(reader.unsigned(16)) }
  corners = read_corners(edit reader)
  recording = Recording { sea, stays: read_stays(edit reader), corners }
  if not is_plausible(recording) { fail Forged {} }
  Signed { recording, sender: read_sender(body[reader.bytes_read().size..]) }
}

fn read_sender(bytes: [u8]) -> Name? {
  if bytes.is_empty() { return none }
  text = bytes.utf8() else fail Forged {}
  name = name_in(text) else fail Forged {}
  name
}

fn put_corners(edit writer: Writer, corners: [Fix]) {
  put(edit writer, :count, corners.size - 1)
  for at in 1..corners.size {
    put(edit writer, :leg_ms, corners[at].ms - corners[at - 1].ms - 1)
    put(edit writer, :leg_meters, corners[at].meters - corners[at - 1].meters)
  }
}

fn read_corners(edit reader: Reader) -> List<Fix> {
  var corners: List<Fix> = [Fix { ms: 0, meters: 0 }]
  for at in 0..read_number(edit reader, :count) {
    ms = corners[at].ms + read_number(edit reader, :leg_ms) + 1
    corners.push(Fix { ms, meters: corners[at].meters + read_number(edit reader, :leg_meters) })
  }

  corners
}

// A lifetime is written as one more than it is, which leaves 0 for a bubble that was never lost.
fn put_stays(edit writer: Writer, stays: [Stay]) {
  put(edit writer, :count, stays.size)
  var last_ms = 0
  for stay in stays {
    put(edit writer, :sealed_ms, stay.sealed_ms - last_ms)
    put(edit writer, :lifetime_ms, stay.lost_ms.map(ms => ms - stay.sealed_ms + 1) else 0)
    put_place(edit writer, stay.circle.x)
    put_place(edit writer, stay.circle.y)
    put(edit writer, :radius, stay.circle.radius - 1)
    last_ms = stay.sealed_ms
  }
}

fn read_stays(edit reader: Reader) -> List<Stay> {
  var stays = List<Stay>(), sealed_ms = 0
  for _ in 0..read_number(edit reader, :count) {
    sealed_ms += read_number(edit reader, :sealed_ms)
    lifetime = read_number(edit reader, :lifetime_ms)
    (x, y) = (read_place(edit reader), read_place(edit reader))
    radius = Radius.of(read_number(edit reader, :radius) + 1) else fail Forged {}
    lost_ms = if lifetime == 0 { none } else { sealed_ms + lifetime - 1 }
    stays.push(Stay { circle: Circle { x, y, radius }, sealed_ms, lost_ms })
  }

  stays
}

// Places of 0, -1, 1, -2 and 2 are written as 0 to 4.
fn put_place(edit writer: Writer, place: Coordinate) {
  put(edit writer, :place, if place < 0 { -2 * place - 1 } else { 2 * place })
}

fn read_place(edit reader: Reader) -> Coordinate {
  number = read_number(edit reader, :place)
  Coordinate.of(if number % 2 == 1 { -(number + 1) / 2 } else { number / 2 }) else fail Forged {}
}

fn put(edit writer: Writer, field: Field, number: Size) {
  writer.unary(u32(number >> field.bits))
  writer.put(number, field.bits)
}

fn read_number(edit reader: Reader, field: Field) -> Size {
  high = reader.unary()
  (high << field.bits) + reader.unsigned(field.bits)
}
