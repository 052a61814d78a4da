import ./samples { encode }

fn sample(counter: u16) -> List<u8> { encode(1, counter, 0, 1, "payload") }

fn read_all(bytes: [u8], chunk_size: Int) -> Text {
  var reader = Reader.new(), items = List<Item>()
  for chunk in bytes.chunks(chunk_size) { items.append(reader.add(chunk)) }
  items.append(reader.finish())
  items.map(describe).join(" ")
}

fn describe(item: Item) -> Text {
  match item {
    :good(found) => "{found.counter}"
    :corrupt(damage) => damage.name
  }
}

test "frames are found wherever the chunks end" {
  expect read_all(sample(1) + sample(2) + sample(3), each(1..90)) == "1 2 3"
}

test "noise counts as one corrupt frame" {
  bytes = concat([sample(1), "some noise", frame.marker[..3], sample(2)])
  expect read_all(bytes, each(1..80)) == "1 no_marker 2"
}

test "two damaged frames in a row count as two" {
  var damaged = sample(2)
  damaged[20] ^= 1
  expect read_all(damaged + damaged + sample(3), each(1, 100)) == "bad_check bad_check 3"
}

test "a frame that lost its end doesn't take the next ones with it" {
  long = encode(1, 1, 0, 1, List.filled(100, u8(0)))
  expect read_all(concat([sample(1)[..20], sample(2)]), each(1, 100)) == "bad_check 2"
  expect read_all(concat([long[..20], sample(2), sample(3)[..9]]), 7) == "cut_short 2 cut_short"
}

test "a damaged length doesn't hold up the next frame" {
  var damaged = sample(1), reader = Reader.new()
  damaged[4] = 0xff
  expect reader.add(damaged + sample(2)).map(describe).join(" ") == "bad_header_check 2"
}

test "a receiver keeps its first station id" {
  expect read_all(sample(1) + encode(2, 2, 0, 1, "") + sample(3), 100) == "1 other_station 3"
}

test "noise isn't kept" {
  var reader = Reader.new()
  _ = reader.add(List.filled(1000, u8(0)))
  expect reader.unread.size == 3
}

test "no noise costs a good frame" (before: List<u8>, between: List<u8>, chunk_size: u8) {
  found = read_all(before + sample(1) + between + sample(2), Int(chunk_size) + 1)
  expect found.words().filter(word => word.to_int() is not none).join(" ") == "1 2"
}
