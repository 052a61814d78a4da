import crc
import ./samples { encode }

fn sample(counter: u16) -> List<u8> { encode(1, counter, 0, 1, "payload") }

fn read_runs(runs: [List<u8>], chunk_size: Int) -> Text {
  var reader = Reader.new(), items = List<Item>()
  for bytes in runs {
    for chunk in bytes.chunks(chunk_size) { items.append(reader.add(chunk)) }
    items.append(reader.finish())
  }

  // Whether a frame has to wait depends on the chunks.
  items.filter(item => item is not :waiting).map(describe).join(" ")
}

fn read_all(bytes: [u8], chunk_size: Int) -> Text { read_runs([copy bytes], chunk_size) }

fn describe(item: Item) -> Text {
  match item {
    :good(found) => "{found.counter}"
    :corrupt(damage) => damage.name
    :waiting => "waiting"
  }
}

test "frames are found wherever the chunks end" {
  expect read_all(sample(1) + sample(2) + sample(3), each(1..90)) == "1 2 3"
}

test "noise counts as one corrupt frame" {
  bytes = concat([sample(1), "some noise", frame.marker[..3], sample(2)])
  expect read_all(bytes, each(1..80)) == "1 no_marker 2"
}

test "two damaged frames in a row count as two" {
  var damaged = sample(2)
  damaged[20] ^= 1
  expect read_all(damaged + damaged + sample(3), each(1, 100)) == "bad_check bad_check 3"
}

test "a frame that lost its end doesn't take the next ones with it" {
  long = encode(1, 1, 0, 1, List.filled(100, u8(0)))
  expect read_all(concat([sample(1)[..20], sample(2)]), each(1, 100)) == "bad_check 2"
  expect read_all(concat([long[..20], sample(2), sample(3)[..9]]), 7) == "cut_short 2 cut_short"
}

fn damaged_holder() -> List<u8> {
  var bytes = encode(1, 1, 0, 1, sample(9))
  bytes[bytes.size - 1] ^= 1
  bytes
}

test "a corrupt frame is reported at once, and what follows it decides about its contents" {
  var reader = Reader.new()
  expect reader.add(damaged_holder()).map(describe) == ["bad_check"]
  expect reader.add(frame.marker[..3]).is_empty()
  expect reader.add(sample(2)[3..]).map(describe) == ["2"]
}

test "a good frame that ends at a corrupt one's stated length doesn't wait for what follows" {
  var reader = Reader.new()
  expect reader.add(bytes_of(:head_before(1)) + sample(2)).map(describe) == ["bad_check", "2"]
}

test "a waiting frame is reported once, even if it outlasts the frame that it was first behind" {
  var reader = Reader.new()
  bytes = concat([bytes_of(:head_before(2)), bytes_of(:long_head), sample(2)])
  expect reader.add(bytes).map(describe) == ["waiting"]
  expect reader.add("over 9 bytes of noise").map(describe) == ["bad_check"]
  expect reader.finish().map(describe) == ["cut_short", "2", "no_marker"]
}

test "a good frame is waiting if it comes with the last bytes of an unfinished one" {
  var reader = Reader.new()
  expect reader.add(damaged_holder()[..18]).is_empty()
  expect reader.add(damaged_holder()[18..]).map(describe) == ["bad_check", "waiting"]
}

test "known limit: a frame in the payload is taken if the damage goes beyond its holder's bytes" {
  bytes = each(
    concat([damaged_holder(), "noise"]),
    concat([damaged_holder(), frame.marker[..3]]),
    concat([damaged_holder()[..50], sample(2)]),
    concat([damaged_holder()[..8], "?", damaged_holder()[9..]]),
  )

  expect read_all(bytes, each(1, 100)).words().has("9")
}

test "known limit: good frames are lost if they and a damaged one just fill a frame's lost end" {
  pieces: List<Piece> = [:head_before(2), :intact(1), :flipped(20), :intact(3)]
  expect read_all(pieces.flat_map(bytes_of), each(1, 100)) == "bad_check 3"
}

test "a damaged length doesn't hold up the next frame" {
  var damaged = sample(1), reader = Reader.new()
  damaged[4] = 0xff
  expect reader.add(damaged + sample(2)).map(describe).join(" ") == "bad_header_check 2"
}

test "a receiver keeps its first station id" {
  expect read_all(sample(1) + encode(2, 2, 0, 1, "") + sample(3), 100) == "1 other_station 3"
}

test "a later run has to have the first run's station id" {
  expect read_runs([sample(1), encode(2, 2, 0, 1, "") + sample(3)], 100) == "1 other_station 3"
}

test "no frame spans two runs, and each run's damage is counted" {
  (head, tail) = (copy sample(1)[..3], copy sample(1)[3..])
  expect read_runs([concat(["noise", head]), tail + sample(2)], each(1, 100))
    == "no_marker no_marker 2"
  expect read_runs([head, head, sample(2)], each(1, 100)) == "cut_short cut_short 2"
}

test "noise isn't kept" {
  var reader = Reader.new()
  _ = reader.add(List.filled(1000, u8(0)))
  expect reader.unread.size == 3
}

test "no noise costs a good frame" (before: List<u8>, between: List<u8>, chunk_size: u8) {
  found = read_all(before + sample(1) + between + sample(2), Int(chunk_size) + 1)
  expect found.words().filter(word => word.to_int() is not none).join(" ") == "1 2"
}

type Offset = Int where 0 <= it < 29  // A sample has 29 bytes.
type Samples = Int where 1 <= it <= 3
type ChunkSize = Int where 1 <= it <= 100

type Piece =
  | intact(u8)
  | flipped(Offset)
  | head(Offset)
  | tail(Offset)
  | long_head
  | head_before(samples: Samples)  // It lacks just the bytes that so many samples would fill.
  | other_station
  | noise(List<u8>)

fn bytes_of(piece: Piece) -> List<u8> {
  var bytes = sample(7)
  match piece {
    :intact(counter) => bytes = sample(counter)
    :flipped(at) => bytes[at] ^= 0x10
    :head(size) => bytes.truncate(size)
    :tail(from) => bytes.remove_range(0, from)
    :long_head => bytes = copy encode(1, 7, 0, 1, List.filled(100, u8(0)))[..20]
    :head_before(samples) => bytes = copy encode(1, 7, 0, 1, List.filled(29 * samples, u8(0)))[..22]
    :other_station => bytes = encode(2, 7, 0, 1, "")
    :noise(noise) => bytes = noise
  }

  bytes
}

// Returns the length of the corrupt frame that begins the rest of a stream, if it's complete.
fn complete_length(rest: [u8]) -> Int? {
  length = Int(try rest.be16(4))
  if not (22 <= length <= rest.size) or not rest.starts_with(frame.marker) { return none }
  if rest.be32(14) != crc.crc32(0, rest[..14]) { return none }
  if length < rest.size and not rest[length..].starts_with(frame.marker) { return none }
  for at in 0..length {
    if frame.decode(rest[at..]) is :good(_, size) and at + size == length { return none }
  }

  length
}

// Reads a whole stream by the rules in README.md, with no chunks and nothing to carry between them.
fn read_plainly(bytes: [u8]) -> Text {
  var words = List<Text>(), stations = List<u16>(), at = 0
  while at < bytes.size {
    match frame.decode(bytes[at..]) {
      :good(found, length) => {
        stations.push(found.station)
        words.push(if found.station == stations[0] { "{found.counter}" } else { "other_station" })
        at += length
      }
      :corrupt(damage) => {
        words.push(damage.name)
        at += complete_length(bytes[at..]) else 1
        while at < bytes.size and not bytes[at..].starts_with(frame.marker) { at += 1 }
      }
    }
  }

  words.join(" ")
}

test "a damaged stream reads the same in chunks as it does whole" (
  pieces: List<Piece>,
  chunk_size: ChunkSize,
) {
  bytes = pieces.flat_map(bytes_of)
  expect read_all(bytes, chunk_size) == read_plainly(bytes)
}

// Harm that leaves a frame's header and its length as they were sent.
type Harm = flipped(u16) | bad_counter | bad_index

data Sent { counter: u8, payload: List<Piece>, harm: Harm? }

// Returns the frame, and the one thing that has to be read for it.
fn Sent.on_the_wire(self) -> (List<u8>, Text) {
  payload = @payload.first_items(20).flat_map(bytes_of)
  var bytes = encode(1, @counter, 0, 1, payload)
  match @harm {
    none => (bytes, "{@counter}")
    some(:flipped(at)) => {
      bytes[18 + Int(at) % (bytes.size - 18)] ^= 0x10
      (bytes, "bad_check")
    }
    some(:bad_counter) => (encode(1, 16384, 0, 1, payload), "bad_counter")
    some(:bad_index) => (encode(1, @counter, 1, 1, payload), "bad_index")
  }
}

// This goes by what was sent, so it doesn't share the reader's rules.
test "whatever the payloads hold, each frame that kept its length is read as one" (
  sent: List<Sent>,
  chunk_size: ChunkSize,
) {
  frames = sent.map(each => each.on_the_wire())
  expect read_all(frames.flat_map(((bytes, _)) => bytes), chunk_size)
    == frames.map(((_, word)) => word).join(" ")
}
