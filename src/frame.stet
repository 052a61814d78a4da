// Decodes one fragment frame. README.md has a table of the layout.
import crc
import ./counter { Counter }

pub const marker: [u8] = [0x1a, 0xcf, 0xfc, 0x1d]

const check_size = 4
const header_size = 18  // This includes the marker and the header's own check value.
const min_length = header_size + check_size

pub data Fragment { index: u16, count: u16, payload: List<u8> } where index < count
pub data Frame { station: u16, counter: Counter, fragment: Fragment }

// A frame has a sound length if its header's check value matches, and that many bytes have come.
pub table Damage   | has_sound_length: Bool {
  no_marker        | false
  bad_length       | false
  bad_header_check | false
  bad_check        | true
  bad_counter      | true
  bad_index        | true
  cut_short        | false
  other_station    | true  // Only a stream.Reader can tell.
}

// `corrupt(:cut_short)` means that the bytes are right so far, and more of them may mend it.
pub type Decoded = good(Frame, length: Size) | corrupt(Damage)

// Whether `bytes` starts with a whole frame, by the table in README.md.
spec fn starts_with_frame(bytes: [u8]) -> Bool {
  bytes.be16(4) is some(length)
    and 22 <= length <= bytes.size
    and bytes[..4] == [0x1a, 0xcf, 0xfc, 0x1d]
    and big_endian(bytes[8..10]) <= 16383
    and big_endian(bytes[10..12]) < big_endian(bytes[12..14])
    and bytes.be32(14) == crc.crc32(0, bytes[..14])
    and bytes.be32(length - 4) == crc.crc32(0, bytes[..length - 4])
}

// What the frame at the start of `bytes` says of itself, which may be damaged.
pub fn stated_length(bytes: [u8]) -> u16? { bytes.be16(4) }
pub fn stated_station(bytes: [u8]) -> u16? { bytes.be16(6) }

// Decodes the frame at the start of `bytes`, which may go on past its end.
pub fn decode(bytes: [u8]) -> Decoded {
  claim never panics
  claim (result is :good(_, _)) == starts_with_frame(bytes)
  claim if result is :good(frame, length) {
    bytes.be16(4) is some(stated)
      and length == stated
      and 22 <= length <= bytes.size
      and bytes.be32(length - 4) == crc.crc32(0, bytes[..length - 4])
      and frame.station == big_endian(bytes[6..8])
      and frame.counter == big_endian(bytes[8..10])
      and frame.fragment.index == big_endian(bytes[10..12])
      and frame.fragment.count == big_endian(bytes[12..14])
      and frame.fragment.payload == bytes[18..length - 4]
  }

  if bytes.size < marker.size { return :corrupt(:cut_short) }
  if bytes[..marker.size] != marker { return :corrupt(:no_marker) }
  length = stated_length(bytes) else return :corrupt(:cut_short)
  if length < min_length { return :corrupt(:bad_length) }
  decode_within(bytes.first_items(length), length)
}

// `bytes` stops at the stated length, so nothing here can reach the next frame.
fn decode_within(bytes: [u8], length: Size) -> Decoded {
  require bytes.size <= length, length >= min_length

  // The header is checked before the rest is waited for, in case the length itself is damaged.
  if bytes.size < header_size { return :corrupt(:cut_short) }
  if not ends_with_its_check(bytes[..header_size]) { return :corrupt(:bad_header_check) }
  if bytes.size < length { return :corrupt(:cut_short) }
  if not ends_with_its_check(bytes) { return :corrupt(:bad_check) }

  station = field(bytes, 6)
  packet_counter = Counter.of(field(bytes, 8)) else return :corrupt(:bad_counter)
  index = field(bytes, 10)
  count = field(bytes, 12)
  if index >= count { return :corrupt(:bad_index) }

  fragment = Fragment { index, count, payload: copy bytes[header_size..length - check_size] }
  :good(Frame { station, counter: packet_counter, fragment }, length)
}

fn field(bytes: [u8], at: Size) -> u16 {
  require at + 2 <= bytes.size

  bytes.be16(at) else never
}

fn ends_with_its_check(bytes: [u8]) -> Bool {
  require bytes.size >= check_size

  end = bytes.size - check_size
  bytes.be32(end) == crc.crc32(0, bytes[..end])
}

// Whatever follows a frame's stated length, good or bad, it decodes the same. The length itself
// ends at byte 6.
pub proof fn nothing_past_the_length_matters(bytes: [u8], length: u16) {
  require bytes.be16(4) == length, 6 <= length <= bytes.size

  claim decode(bytes) == decode(bytes[..length])
}
