// Checks long passes against what the satellite really sent. Unlike model.tests, this doesn't use
// the rule for choosing a lap, so it doesn't share that rule's mistakes.
import codec
import json
import ./counter { Counter }
import ./pass { Pass }
import ./samples { encode }

type Sender = Int where 0 <= it <= 2

// A station sends its next packet. Then it may lose a run of them, and send the one after that.
data Turn { sender: Sender, lost: Lost? }

type Lost = Int where 0 <= it <= 8190

// Each payload is its packet's true number.
fn number_in(line: Str) -> Int {
  hex = json.parse(line).at("payload").text() catch e { panic("bad line: {e}") }
  (codec.from_hex(hex) else panic("bad hex: {hex}")).to_int() else panic("not a number: {hex}")
}

test "however far apart the stations are, each packet that was heard is written once, as itself" (
  first_counter: Counter,
  turns: List<Turn>,
) {
  var pass = Pass.new(["a", "b", "c"], 1h), next = [0, 0, 0], heard = Set<Int>()

  // The first station goes two laps ahead, so that the others begin far behind or overtake it.
  head_start = List.filled(each(0, 4), Turn { sender: 0, lost: 8190 })
  for turn in head_start + turns {
    var numbers: List<Int> = [next[turn.sender]]
    if turn.lost is some(lost) { numbers.push(numbers[0] + lost + 1) }
    for number in numbers {
      counter = u16((first_counter + number) % 16384)
      pass.receive(turn.sender, encode(u16(turn.sender), counter, 0, 1, "{number}"), 0s)
      heard.add(number)
      next[turn.sender] = number + 1
    }
  }

  for sender in 0..3 { pass.end_receiver(sender, :exited(0), 0s) }

  output = pass.take_output()
  expect output.lines().map(number_in) == heard.keys().sorted()
  for line in output.lines() {
    number = number_in(line)
    counter = (first_counter + number) % 16384
    expect line.starts_with("\{\"sequence\":{number},\"counter\":{counter},")
  }

  report = pass.report(:finished)
  expect report.lost_packets == (next.max() else 0) - heard.size
  expect report.stations.all(station => station.frames.too_late + station.frames.conflict == 0)
}

fn Pass.send(edit self, sender: Sender, numbers: [Int]) {
  for number in numbers {
    @receive(sender, encode(u16(sender), u16(number % 16384), 0, 1, "{number}"), 0s)
  }
}

fn numbers_in(from: Int, to: Int) -> List<Int> { List.filled_by(to - from, index => from + index) }

test "a station whose buffered frames come after a long outage is back in the newest lap" {
  var pass = Pass.new(["steady", "faded"], 5s)
  pass.send(1, numbers_in(0, 8))
  pass.send(0, numbers_in(0, 20_000))
  pass.time_out(5s)
  pass.send(1, [8, 9] + numbers_in(20_000, 20_003))
  pass.send(0, [20_000, 20_002])
  for sender in 0..2 { pass.end_receiver(sender, :exited(0), 5s) }

  output = pass.take_output()
  expect output.lines().map(number_in).last_items(3) == [20_000, 20_001, 20_002]
}

type Laps = Int where 1 <= it <= 3
type Small = Int where -18 <= it <= 18
type Offset = Int where -8192 <= it < 8192
type Remainder = small(Small) | any(Offset)

test "after an outage of any length, a station's packets are written once, as themselves" (
  laps: Laps,
  remainder: Remainder,
  has_buffered_frame: Bool,
  is_ahead: Bool,
) {
  offset: Int = match remainder {
    :small(packets) => packets
    :any(packets) => packets
  }

  // The station fades after packet 2000, and is back for four packets. To keep this quick, the
  // other one hears only a few, which include those with the same counters in each earlier lap.
  back = 2000 + laps * 16384 + offset
  runs = numbers_in(1, back / 4096 + 1)
    .flat_map(run => { numbers_in(back - run * 4096, back - run * 4096 + 4) })

  meanwhile = Set.of([0, 1999, 2000, back - 1] + runs).keys().sorted()

  // A station that seems not to have paused is allowed one conflict, which costs it that packet.
  seems_unbroken = has_buffered_frame and offset.abs() <= 16
  afterward: List<Int> = if seems_unbroken { [back, back + 2] } else { [back + 2] }

  var pass = Pass.new(["steady", "faded"], 5s)
  pass.send(0, meanwhile[..1])
  pass.send(1, if has_buffered_frame { [1998, 1999] } else { [1998, 2000] })
  pass.send(0, meanwhile[1..])
  if is_ahead { pass.time_out(5s) }  // Otherwise its packets would rightly come too late.
  if has_buffered_frame { pass.send(1, [2000]) }
  if not is_ahead { pass.send(0, afterward) }
  pass.send(1, numbers_in(back, back + 4))
  if is_ahead { pass.send(0, afterward) }
  for sender in 0..2 { pass.end_receiver(sender, :exited(0), 5s) }

  output = pass.take_output()
  heard = Set.of([1998] + meanwhile + numbers_in(back, back + 4))
  expect output.lines().map(number_in) == heard.keys().sorted()
  expect output.lines().all(line => line.starts_with("\{\"sequence\":{number_in(line)},"))
}
