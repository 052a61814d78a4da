import codec
import ./samples { encode }

test "a frame that another program made is decoded" {
  bytes = codec.from_hex("1acffc1d001800073fff00010002797773e868697881bf46") else panic("it's hex")
  fragment = Fragment { index: 1, count: 2, payload: copy "hi".bytes }
  expect decode(bytes) == :good(Frame { station: 7, counter: 16383, fragment }, 24)
}

test "a frame reads back, whatever follows it" (frame: Frame, after: List<u8>) {
  Fragment { index, count, payload } = frame.fragment
  bytes = encode(frame.station, u16(frame.counter), index, count, payload)
  expect decode(bytes + after) == :good(frame, bytes.size)
}

test "the shortest and the longest frames are decoded" {
  payload = List.filled(each(0, 65513), u8(7))
  expect decode(encode(1, 2, 0, 1, payload)) is :good(frame, _)
    and frame.fragment.payload == payload
}

test "any part of a frame is cut short" {
  expect decode(encode(1, 2, 0, 1, "hi")[..each(0..24)]) == :corrupt(:cut_short)
}

test "any flipped bit is noticed, without waiting for more bytes" {
  var bytes = encode(1, 2, 0, 1, "hi")
  bytes[each(0..24)] ^= u8(1) << each(0..8)
  expect decode(bytes) is :corrupt(damage) and damage != :cut_short
}

test "fields that are out of range are corrupt, even with good check values" {
  expect decode(encode(1, 16384, 0, 1, "")) == :corrupt(:bad_counter)
  expect decode(encode(1, 2, 3, 3, "")) == :corrupt(:bad_index)
  expect decode(encode(1, 2, 0, 0, "")) == :corrupt(:bad_index)
  expect decode([0x1a, 0xcf, 0xfc, 0x1d, 0, 21]) == :corrupt(:bad_length)
}
