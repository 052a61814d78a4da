// Returns all that can be settled now, as in "5 missing:6+2 8".
fn Merger.drain(edit self) -> Text {
  var words = List<Text>()
  while @settle_next() is some(settled) {
    words.push(match settled {
      :packet(packet) => "{packet.counter}"
      :gap(gap, _) => "{gap.reason.name}:{gap.counter}+{gap.packets}"
    })
  }

  words.join(" ")
}

fn Merger.offer(
  edit self,
  sender: Size,
  number: Counter,
  index: u16 = 0,
  count: u16 = 1,
  at: Duration = 0s,
  payload: [u8] = [],
) -> Arrival {
  fragment = Fragment { index, count, payload }
  @accept(sender, Frame { station: u16(sender), counter: number, fragment }, at).arrival
}

// Sends whole packets, and returns what they settle.
fn Merger.send(edit self, sender: Size, numbers: [Counter], at: Duration = 0s) -> Text {
  for number in numbers { _ = @offer(sender, number, at: at) }
  @drain()
}

// Two stations that have both sent packet 0, which is settled.
fn under_way() -> Merger {
  var merger = Merger.new(2, 5s)
  expect merger.send(0, [0]) == "" and merger.send(1, [0]) == "0"
  merger
}

test "16383 followed by 0 is the next packet" {
  var merger = Merger.new(1, 5s)
  expect merger.send(0, [16382, 16383, 0, 1]) == "16382 16383 0 1"
}

test "a gap can span the wrap" {
  var merger = Merger.new(1, 5s)
  expect merger.send(0, [16381, 2]) == "16381 missing:16382+4 2"
}

test "a late copy from before the wrap is thrown away" {
  var merger = Merger.new(2, 5s)
  _ = merger.send(1, [16382])
  expect merger.send(0, [16382, 16383, 0, 1]) == "16382 16383 0 1"
  expect merger.offer(1, 16383) == :late_copy and merger.offer(1, 1) == :duplicate
  expect merger.drain() == "" and merger.gaps.is_empty()
}

test "half the range ahead is behind" {
  var merger = Merger.new(1, 5s)
  expect merger.send(0, [0]) == "0"
  expect merger.offer(0, 8192) == :too_late and merger.drain() == ""
  expect merger.send(0, [8191]) == "missing:1+8190 8191"
}

test "a slower station fills a hole" {
  var merger = under_way()
  expect merger.send(0, [1, 3, 4]) == "1"
  expect merger.offer(1, 2) == :fill_in and merger.drain() == "2 3 4"
}

test "a gap waits until every station has gone past it or ended" {
  var merger = under_way()
  expect merger.send(0, [2, 5]) == "" and merger.send(1, [2]) == "missing:1+1 2"
  merger.end(1)
  expect merger.drain() == "missing:3+2 5"
}

test "a frame for a declared gap is too late, and isn't a second gap" {
  var merger = under_way()
  expect merger.send(0, [3]) == "" and merger.send(1, [3]) == "missing:1+2 3"
  expect merger.offer(1, each(1, 2)) == :too_late and merger.offer(1, 0) == :late_copy
  expect merger.drain() == "" and merger.gaps.size == 1
}

test "a frame that's too late is handed back, with its packet's sequence" {
  var merger = Merger.new(1, 5s)
  expect merger.send(0, [16383, 1]) == "16383 missing:0+1 1"
  fragment = Fragment { index: 1, count: 2, payload: [7] }
  (number, sequence): (Counter, Int?) = each((0, 1), (16382, -1), (16383, none), (2, none))
  expect merger.accept(0, Frame { station: 0, counter: number, fragment }, 0s).late
    == sequence.map(late => LateFragment { sequence: late, counter: number, fragment })
}

test "a gap comes with what had come of its packet" {
  var merger = under_way()
  _ = merger.offer(0, 2, 1, 3)
  for sender in [0, 1] { merger.end(sender) }
  expect merger.settle_next() is some(:gap(_, none))
  expect merger.settle_next() is some(:gap(_, some(held))) and held.fragments.keys() == [1]
}

test "stations can each bring a part of a packet" {
  var merger = under_way()
  expect merger.offer(0, 1, 0, 2) == :first and merger.drain() == ""
  expect merger.offer(1, 1, 1, 2) == :first and merger.drain() == "1"
}

test "a gap says why it's one" {
  var merger = under_way()
  _ = merger.offer(0, 1, 0, 2)
  _ = merger.offer(0, 2, 0, 2)
  expect merger.offer(1, 2, 1, 3) == :conflict
  _ = merger.offer(0, 4, 0, 2)
  for sender in [0, 1] { merger.end(sender) }
  expect merger.drain() == "incomplete:1+1 disputed:2+1 missing:3+1 incomplete:4+1"
}

test "the pass begins with the earliest packet of any station" {
  var merger = Merger.new(2, 5s)
  expect merger.send(0, [1, 2]) == ""
  expect merger.send(1, [16383]) == "16383" and merger.send(1, [0]) == "0 1 2"
}

test "a pass with no frames has no gaps" {
  var merger = Merger.new(1, 5s)
  merger.end(0)
  expect merger.drain() == ""
}

test "a silent station holds up a gap until its time is up" {
  var merger = under_way()
  expect merger.send(0, [2], 1s) == "" and merger.send(0, [3], 4s) == ""
  expect merger.next_deadline() == 6s
  expect merger.time_out(5999ms) == [] and merger.drain() == ""
  expect merger.time_out(6s) == [1] and merger.drain() == "missing:1+1 2 3"
  expect merger.next_deadline() is none
}

test "the next deadline is the earliest, and others' frames don't put it off" {
  var merger = Merger.new(3, 5s)
  (early, late) = each((1, 2), (2, 1))
  expect merger.send(0, [0, 5], 1s) == "" and merger.send(late, [0], 3s) == ""
  expect merger.send(0, [6], 4s) == "" and merger.next_deadline() == 6s
  expect merger.time_out(6s) == [early] and merger.next_deadline() == 8s
  expect merger.time_out(8s) == [late] and merger.next_deadline() is none
}

test "a slow station doesn't time out while it keeps sending" {
  var merger = under_way()
  expect merger.send(0, [1, 2, 4], 1s) == "1 2" and merger.send(1, [1], 5s) == ""
  expect merger.time_out(9s) == [] and merger.send(1, [2, 3], 9s) == "3 4"
}

test "a station that timed out is waited for again once it sends" {
  var merger = under_way()
  expect merger.send(0, [1]) == "1" and merger.time_out(5s) == [1]
  expect merger.send(1, [1], 6s) == "" and merger.send(0, [3], 7s) == ""
  expect merger.send(1, [2], 8s) == "2 3"
}

test "nobody times out before the pass, or in a pause of the downlink" {
  var merger = Merger.new(2, 5s)
  expect merger.time_out(1h) == [] and merger.send(0, [1], 1h) == ""
  expect merger.time_out(1h + 1s) == [] and merger.send(1, [1], 1h + 1s) == "1"
  expect merger.time_out(2h) == [] and merger.send(0, [3], 2h) == ""
  expect merger.time_out(2h + 1s) == [] and merger.send(1, [2], 2h + 1s) == "2 3"
}

test "a station that never sends holds up the start only until it times out" {
  var merger = Merger.new(2, 5s)
  expect merger.send(0, [7, 8], 1s) == ""
  expect merger.time_out(6s) == [1] and merger.drain() == "7 8"
}

// Sends the whole packets from place `from` up to `to`, and returns how many things they settle.
fn Merger.send_run(edit self, sender: Size, from: Int, to: Int) -> Int {
  for place in from..to { _ = @offer(sender, counter.at(place)) }
  @drain().words().count()
}

test "a live station that's laps behind fills holes, and repeats nothing" {
  var merger = under_way()
  lead = each(8194, 9000, 16384, 20_000)
  expect merger.send_run(0, 2, lead) == 0
  expect merger.send_run(1, 1, lead) == lead - 1 and merger.gaps.is_empty()
}

test "a station that starts late, at about the first packet, is in the first lap" {
  var merger = Merger.new(2, 5s)
  expect merger.send_run(0, 16, 10_000) == 0
  expect merger.send_run(1, 0, 10_000) == 10_000 and merger.gaps.is_empty()
}

test "a station whose first frame comes a lap into the pass is in the newest lap" {
  var merger = Merger.new(2, 1h)
  expect merger.send_run(0, 0, 16_284) == 0
  expect merger.send_run(1, 16_284, 16_286) == 16_286 and merger.gaps.is_empty()
}

test "a station that's far behind, and still sending, can skip packets" {
  var merger = under_way()
  expect merger.send_run(0, 1, 12_000) == 11_999 and merger.send_run(1, 1, 2) == 0
  expect merger.send_run(1, 2000, 12_001) == 1 and merger.gaps.is_empty()
}

test "the backlog of a stalled link isn't taken for new packets" {
  var merger = under_way()
  expect merger.send_run(0, 1, 12_000) == 11_999 and merger.time_out(5s) == [1]
  expect merger.send_run(1, 1, 12_001) == 1 and merger.gaps.is_empty()
}

test "a station that's back from a long outage is in the newest lap" {
  var merger = under_way()
  lead = each(9000, 16_000, 17_000)
  expect merger.send_run(0, 1, lead) == lead - 1
  if each(true, false) { expect merger.time_out(5s) == [1] }
  expect merger.send_run(1, lead, lead + 2) == 2 and merger.gaps.is_empty()
}

test "a live station can follow another over a long gap" {
  var merger = under_way()
  expect merger.send(0, [8000]) == "" and merger.send(1, [8300]) == "missing:1+7999 8000"
}

// A station has got to `furthest`, and was last heard when the newest packet was `heard`. Returns
// by how many laps its next frame, of `packet`, is misplaced.
fn laps_off(furthest: Int, heard: Int, newest: Int, packet: Int) -> Int {
  merger = Merger { timeout: 5s, stations: [], newest }
  fragment = Fragment { index: 0, count: 1, payload: [] }
  frame = Frame { station: 0, counter: counter.at(packet), fragment }
  place = merger.place_of(Station { furthest, newest_when_heard: heard }, frame)
  (place - packet) / 16384
}

test laps_off {
  // A station that was heard lately may step back by 1024 packets, or on by 8191.
  5000, 30_000, 30_000, 3976   => 0
  5000, 30_000, 30_000, 3975   => 2
  5000, 30_000, 30_000, 13_191 => 0
  5000, 30_000, 30_000, 13_192 => 1
  // After a silence of 4096 packets, it may step by 16.
  5000, 25_905, 30_000, 5017   => 0
  5000, 25_904, 30_000, 5017   => 2
  5000, 25_904, 30_000, 5016   => 0
  5000, 25_904, 30_000, 4984   => 0
  5000, 25_904, 30_000, 4983   => 2
  // One that's 7168 behind is never kept in an earlier lap, and one that's further behind can be.
  2832, 10_000, 10_000, 18_191 => 0
  2831, 10_000, 10_000, 18_191 => -1
}

test "a station that's far behind can repeat its packets" {
  var merger = under_way()
  expect merger.send_run(0, 1, 12_000) == 11_999 and merger.send_run(1, 1, 2001) == 0
  expect merger.offer(1, each(1999, 976)) == :late_copy and merger.drain() == ""
}

// The second station has got to packet 2, and is still sending. The first has got to 11,999.
fn far_apart() -> Merger {
  var merger = under_way()
  expect merger.send_run(0, 1, 12_000) == 11_999 and merger.send_run(1, 1, 3) == 0
  merger
}

test "one odd packet doesn't move a station that's far behind to the newest lap" {
  var merger = far_apart()
  expect merger.offer(1, 18, payload: "odd") == :conflict
  expect merger.offer(1, 18, 0, 2) == :conflict and merger.offer(1, 19) == :late_copy
  expect merger.offer(1, 35, payload: "odd") == :conflict and merger.newest == 11_999
}

test "a second odd packet within 16 does, and so does one after a longer step" {
  var merger = far_apart()
  follows_another = each(true, false)
  if follows_another { expect merger.offer(1, 3, payload: "odd") == :conflict }
  expect merger.offer(1, 19, payload: "odd") == :first and merger.newest == 16384 + 19
}

test "a backlog that skips over 16 packets goes on from its first copy" {
  var merger = under_way()
  expect merger.send_run(0, 1, 12_000) == 11_999
  expect merger.offer(1, 17) == :late_copy and merger.newest == 11_999
  expect merger.send_run(1, 18, 12_001) == 1 and merger.gaps.is_empty()
}

test "a copy from the lap before is too late if its packet is a gap" {
  var merger = under_way()
  _ = merger.offer(0, 100, 0, 2)
  _ = merger.send(0, [6000, 12_000])
  expect merger.time_out(5s) == [1] and merger.drain().contains("incomplete:100+1")
  expect merger.offer(1, 100, 0, 2) == :too_late and merger.offer(1, 100, 1, 2) == :too_late
  expect merger.newest == 12_000 and merger.drain() == ""
}

// The remaining tests record the limits that README.md gives. In each, the payloads are all alike,
// so a station that had kept to its own lap, or left it, could have sent the same frames.
test "known limit: a station that misses a lap to within 16 packets is taken to be a lap behind" {
  var merger = under_way()
  expect merger.send_run(1, 1, 11) == 10
  expect merger.send_run(0, 1, 20) == 9 and merger.send_run(0, 21, 16_400) == 0
  expect merger.offer(1, counter.at(16_400)) == :late_copy
  expect merger.offer(1, counter.at(16_404)) == :fill_in and merger.drain().starts_with("20 21 ")
}

test "known limit: a station that's laps behind and drops its backlog is still taken to be behind" {
  var merger = under_way()
  expect merger.send_run(0, 1, 20_000) == 19_999 and merger.send_run(1, 1, 2) == 0
  expect merger.offer(1, counter.at(20_000)) == :late_copy and merger.drain() == ""
}

test "known limit: a backlog that skips to a packet that nobody else heard is taken for new ones" {
  var merger = under_way()
  expect merger.send_run(0, 1, 17) == 16 and merger.send_run(0, 18, 12_000) == 0
  expect merger.offer(1, 17) == :first and merger.newest == 16384 + 17
}

test "known limit: a station that comes in 16,368 behind is taken to be ahead" {
  var merger = under_way()
  expect merger.send_run(0, 1, 100 + 16_368 + 1) == 100 + 16_368
  expect merger.offer(1, 100) == :first and merger.newest == 16384 + 100
}

test "known limit: a station that comes in over 16 ahead, on a repeated payload, is a lap behind" {
  var merger = under_way()
  expect merger.send_run(0, 1, 20_000) == 19_999
  expect merger.offer(1, counter.at(20_016)) == :late_copy and merger.newest == 19_999
}
