// Checks long passes against what the satellite really sent. Unlike model.tests, this doesn't use
// the rule for choosing a lap, so it doesn't share that rule's mistakes.
import io
import system { FakeDisk }
import ./counter { Counter }
import ./pass { Pass }
import ./recovered_file { RecoveredFile }
import ./samples { encode, payload_in, sequence_in }

with Fs, Disk, FileInfo, FileControl = FakeDisk.new()

type Sender = Int where 0 <= it <= 2

// Each payload is its packet's true number.
fn Pass.send(edit self, sender: Sender, numbers: [Int]) {
  for number in numbers {
    @receive(sender, encode(u16(sender), u16(number % 16384), 0, 1, "{number}"), 0s)
  }
}

fn numbers_in(from: Int, to: Int) -> List<Int> { List.filled_by(to - from, index => from + index) }

fn number_in(line: Str) -> Int { payload_in(line).to_int() else panic("not a number: {line}") }

// Ends every receiver, and returns the output.
fn Pass.finish(edit self, now: Duration) -> Text {
  for sender in 0..@report(:unfinished).stations.size {
    @end_receiver(sender, :exited(0), now, Clock.monotonic())
  }

  @take_output()
}

// A station sends its next packet. Then it may lose a run of them, and send the one after that.
data Turn { sender: Sender, lost: Lost? }

type Lost = Int where 0 <= it <= 8190

test "however far apart the stations are, each packet that was heard is written once, as itself" (
  first_counter: Counter,
  turns: List<Turn>,
) {
  var pass = Pass.new(["a", "b", "c"], 1h), next = [0, 0, 0], heard = Set<Int>()

  // The first station goes two laps ahead, so that the others begin far behind or overtake it.
  head_start = List.filled(each(0, 4), Turn { sender: 0, lost: 8190 })
  for turn in head_start + turns {
    var numbers: List<Int> = [next[turn.sender]]
    if turn.lost is some(lost) { numbers.push(numbers[0] + lost + 1) }
    for number in numbers {
      counter = u16((first_counter + number) % 16384)
      pass.receive(turn.sender, encode(u16(turn.sender), counter, 0, 1, "{number}"), 0s)
      heard.add(number)
      next[turn.sender] = number + 1
    }
  }

  output = pass.finish(0s)
  expect output.lines().map(number_in) == heard.keys().sorted()
  for line in output.lines() {
    number = number_in(line)
    counter = (first_counter + number) % 16384
    expect line.starts_with("\{\"sequence\":{number},\"counter\":{counter},")
  }

  report = pass.report(:finished)
  expect report.lost_packets == (next.max() else 0) - heard.size
  expect report.stations.all(station => station.frames.too_late + station.frames.conflict == 0)
}

test "a station whose buffered frames come after a long outage is back in the newest lap" {
  var pass = Pass.new(["steady", "faded"], 5s)
  pass.send(1, numbers_in(0, 8))
  pass.send(0, numbers_in(0, 20_000))
  pass.time_out(5s)
  pass.send(1, [8, 9] + numbers_in(20_000, 20_003))
  pass.send(0, [20_000, 20_002])

  output = pass.finish(5s)
  expect output.lines().map(number_in).last_items(3) == [20_000, 20_001, 20_002]
}

type Laps = Int where 1 <= it <= 3
type Small = Int where -18 <= it <= 18
type Offset = Int where -8192 <= it < 8192
type Remainder = small(Small) | any(Offset)

test "after an outage of any length, a station's packets are written once, as themselves" (
  laps: Laps,
  remainder: Remainder,
  has_buffered_frame: Bool,
  is_ahead: Bool,
) {
  offset: Int = match remainder {
    :small(packets) => packets
    :any(packets) => packets
  }

  // The station fades after packet 2000, and is back for four packets. To keep this quick, the
  // other one hears only a few, which include those with the same counters in each earlier lap.
  back = 2000 + laps * 16384 + offset
  runs = numbers_in(1, back / 4096 + 1)
    .flat_map(run => { numbers_in(back - run * 4096, back - run * 4096 + 4) })

  meanwhile = Set.of([0, 1999, 2000, back - 1] + runs).keys().sorted()

  // A station that seems not to have paused is allowed one conflict, which costs it that packet.
  seems_unbroken = has_buffered_frame and offset.abs() <= 16
  afterward: List<Int> = if seems_unbroken { [back, back + 2] } else { [back + 2] }

  var pass = Pass.new(["steady", "faded"], 5s)
  pass.send(0, meanwhile[..1])
  pass.send(1, if has_buffered_frame { [1998, 1999] } else { [1998, 2000] })
  pass.send(0, meanwhile[1..])
  if is_ahead { pass.time_out(5s) }  // Otherwise its packets would rightly come too late.
  if has_buffered_frame { pass.send(1, [2000]) }
  if not is_ahead { pass.send(0, afterward) }
  pass.send(1, numbers_in(back, back + 4))
  if is_ahead { pass.send(0, afterward) }

  output = pass.finish(5s)
  heard = Set.of([1998] + meanwhile + numbers_in(back, back + 4))
  expect output.lines().map(number_in) == heard.keys().sorted()
  expect output.lines().all(line => line.starts_with("\{\"sequence\":{number_in(line)},"))
}

type Lag = Int where 0 <= it < 16368
type Missed = Int where 0 <= it <= 40_000

// Both ends of a range of packets, and just enough between them to follow the counter.
fn few_of(from: Int, to: Int) -> List<Int> {
  numbers_in(0, (to - from).ceil_div(8000)).map(step => from + step * 8000) + [to]
}

test "a slow station that rises late or skips has its packets written once, as themselves" (
  missed: Missed,
  lag: Lag,
  heard_the_first: Bool,
  is_written: Bool,
) {
  // It comes in with a packet that the other has sent, and then brings two that the other lacks.
  // Within 16 of a whole number of laps it seems to carry on, which the test above is about.
  back = 20 + missed
  if back % 16384 <= 16 or back % 16384 >= 16368 { return }
  behind = each(lag, 16367 - lag)
  fast = few_of(0, back) + if behind > 0 { few_of(back, back + behind)[1..] } else { [] }
  slow = [back, back + 1, back + 2] + few_of(back + 2, back + 40_000)[1..]

  var pass = Pass.new(["fast", "slow"], 5s)
  if heard_the_first { pass.send(1, [0]) }
  pass.send(0, fast)
  if is_written { pass.time_out(5s) }
  pass.send(1, slow)
  output = pass.finish(5s)

  // After a timeout, what the other had gone past comes too late.
  in_time = slow.filter(number => not is_written or number > back + behind)
  heard = Set.of(fast + in_time)
  expect output.lines().map(number_in) == heard.keys().sorted()
  expect output.lines().all(line => line.starts_with("\{\"sequence\":{number_in(line)},"))
}

type Stride = Int where 1 <= it <= 7168

// The stations take turns to be ahead, and often land on a counter that was used a lap before.
test "a station that keeps up loses no packet, though every payload is the same" (
  strides: List<Stride>,
  senders: List<Sender>,
) {
  var pass = Pass.new(["a", "b", "c"], 1h), numbers: List<Int> = [0]
  for stride in strides + [4096, 4096, 4096] {
    number = numbers[numbers.size - 1] + stride
    if number < 16384 { numbers.push(number) }
  }

  numbers = [0, 1, 2].flat_map(lap => numbers.map(number => lap * 16384 + number))
  for at, number in numbers {
    leader = senders.get(at) else 0
    for turn in 0..3 {
      sender = (leader + turn) % 3
      pass.receive(sender, encode(u16(sender), u16(number % 16384), 0, 1, "idle"), 0s)
    }
  }

  output = pass.finish(0s)
  expect output.lines().map(sequence_in) == numbers
}

type Skip = Int where 0 <= it <= 8190

// A receiver is started again, and sends this many frames from the start of the recording.
data Replay { sender: Sender, frames: u8 }

test "however far each replay of a recording gets, each packet is written once, as itself" (
  first_counter: Counter,
  skips: List<Skip>,
  replays: List<Replay>,
) {
  var recording: List<Int> = [0]
  for skip in skips + [8190, 8190] { recording.push(recording[recording.size - 1] + skip + 1) }

  is_idle = each(false, true)
  timeout_between_runs = each(false, true)
  var pass = Pass.new(["a", "b", "c"], 5s, max_restarts: replays.size), heard = 0, now = 0s
  for Replay { sender, frames } in replays {
    sent = recording[..Int(frames) % (recording.size + 1)]
    for number in sent {
      counter = u16((first_counter + number) % 16384)
      payload = if is_idle { "idle" } else { "{number}" }
      pass.receive(sender, encode(u16(sender), counter, 0, 1, payload), now)
    }

    heard = max(heard, sent.size)
    pass.end_receiver(sender, :exited(7), now, Clock.monotonic())
    if timeout_between_runs { now += 5s }
    pass.time_out(now)
    pass.restart_receiver(sender, Clock.monotonic() + 1s)
  }

  output = pass.finish(now)
  expect output.lines().map(sequence_in) == recording[..heard]
  if not is_idle { expect output.lines().map(number_in) == recording[..heard] }
}

type Place = Int where -3 <= it <= 12
type Half = Int where 0 <= it <= 1
type Event = heard(Sender, Place, Half) | timeout

// Each packet has two fragments, which the stations hear in any order, a lap into the pass or at
// its start. The payloads are the packet's true number, and then nothing.
test "each packet that was heard whole is in one output, and the rest are gaps" (
  events: List<Event>,
) {
  var plain = Pass.new(["a", "b", "c"], 5s), pass = Pass.new(["a", "b", "c"], 5s)
  pass.recover_into(RecoveredFile.create("late"))
  var heard = Set<(Int, Half)>(), now = 0s
  lead_in: List<Int> = each([], [0, 8000, 16_000])
  for number in lead_in {
    for sender in 0..3 {
      plain.send(sender, [number])
      pass.send(sender, [number])
    }

    heard.extend([(number, 0), (number, 1)])
  }

  for event in events {
    match event {
      :heard(sender, place, half) => {
        number = 16380 + place
        payload = if half == 0 { "{number}" } else { "" }
        bytes = encode(u16(sender), u16(number % 16384), u16(half), 2, payload)
        plain.receive(sender, bytes, now)
        pass.receive(sender, bytes, now)
        heard.add((number, half))
      }
      :timeout => {
        now += 5s
        plain.time_out(now)
        pass.time_out(now)
      }
    }
  }

  output = pass.finish(now)
  expect output == plain.finish(now)

  numbers = Set.of(heard.map(((number, _)) => number)).keys().sorted()
  whole = numbers.filter(number => heard.has((number, 0)) and heard.has((number, 1)))
  archive = output + io.read_text("late")
  expect archive.lines().map(number_in).sorted() == whole

  newest = numbers.last() else return
  report = pass.report(:finished)
  declared = plain.report(:finished)
  first = newest + 1 - declared.packets - declared.lost_packets
  expect archive.lines().all(line => line.starts_with("\{\"sequence\":{number_in(line) - first},"))
  expect report.lost_packets == newest + 1 - first - whole.count(number => number >= first)
  for number in numbers.filter(number => number >= first) {
    around = report.gaps.filter(gap => 0 <= number - first - gap.sequence < gap.packets)
    expect around.map(gap => (gap.packets, gap.reason.name))
      == if whole.has(number) { [] } else { [(1, "incomplete")] }
  }
}
