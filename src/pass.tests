import ./samples { encode }

// Ends one of two receivers with this status, and the other well.
fn after_ending(status: exec.ExitStatus) -> (Bool, Text?) {
  var pass = Pass.new(["one", "two"], 5s)
  pass.end_receiver(0, status, 0s, Clock.monotonic())
  pass.end_receiver(1, :exited(0), 0s, Clock.monotonic())
  (pass.has_failed_receiver(), pass.report(:finished).stations[0].exit)
}

test "a receiver has failed unless it exits with 0 or is stopped" {
  expect after_ending(:exited(0)) == (false, "exit code 0")
  expect after_ending(:canceled) == (false, "stopped")
  expect after_ending(:exited(1)) == (true, "exit code 1")
  expect after_ending(:killed(9)) == (true, "killed by signal 9")
  expect after_ending(:needs_terminal) == (true, "needed the terminal")
  expect after_ending(:not_runnable) == (true, "couldn't start")
  expect after_ending(:failed(:busy)).0
}

type Head = Int where 18 <= it <= 100
type Piece = good(payload_size: u8) | damaged | other_station | head(Head) | noise(List<u8>)
type ChunkSize = Int where 1 <= it <= 300

fn bytes_of(piece: Piece) -> List<u8> {
  match piece {
    :good(size) => encode(2, 1, 0, 1, List.filled(size, u8(0)))
    :damaged => concat([encode(2, 1, 0, 1, "a")[..22], "?"])
    :other_station => encode(9, 1, 0, 1, "a")
    :head(size) => copy encode(2, 1, 0, 1, List.filled(65_000, u8(0)))[..size]
    :noise(noise) => noise
  }
}

// The second station is behind, and sends a chunk each second. Its stream begins with a frame that
// lost its end, which may be its first.
test "whatever comes between a station's good frames, its time runs from the last one's arrival" (
  pieces: List<Piece>,
  chunk_size: ChunkSize,
) {
  var pass = Pass.new(["one", "two"], 3s)
  pass.receive(0, encode(1, 5, 0, 1, "a"), 0s)
  if each(true, false) { pass.receive(1, encode(2, 0, 0, 1, "a"), 0s) }

  var bytes = bytes_of(:head(18)), good_ends = List<Int>()
  for piece in pieces.first_items(20) {
    bytes.append(bytes_of(piece))
    if piece is :good(_) { good_ends.push(bytes.size) }
  }

  var sent = 0, now = 0s, heard = 0s
  for chunk in bytes.chunks(chunk_size) {
    now += 1s
    if good_ends.any(end => sent < end <= sent + chunk.size) { heard = now }
    sent += chunk.size
    pass.receive(1, chunk, now)
    pass.time_out(now)
    expect pass.next_deadline() == if now < heard + 3s { some(heard + 3s) } else { none }
  }
}
