// Checks long passes against what the satellite really sent. Unlike model.tests, this doesn't use
// the rule for choosing a lap, so it doesn't share that rule's mistakes.
import codec
import json
import ./counter { Counter }
import ./pass { Pass }
import ./samples { encode }

type Sender = Int where 0 <= it <= 2

// A station sends its next packet. Then it may lose a run of them, and send the one after that.
data Turn { sender: Sender, lost: Lost? }

type Lost = Int where 0 <= it <= 8190

// Each payload is its packet's true number.
fn number_in(line: Str) -> Int {
  hex = json.parse(line).at("payload").text() catch e { panic("bad line: {e}") }
  (codec.from_hex(hex) else panic("bad hex: {hex}")).to_int() else panic("not a number: {hex}")
}

test "however far apart the stations are, each packet that was heard is written once, as itself" (
  first_counter: Counter,
  turns: List<Turn>,
) {
  var pass = Pass.new(["a", "b", "c"], 1h), next = [0, 0, 0], heard = Set<Int>()

  // The first station goes two laps ahead, so that the others begin far behind or overtake it.
  head_start = List.filled(each(0, 4), Turn { sender: 0, lost: 8190 })
  for turn in head_start + turns {
    var numbers: List<Int> = [next[turn.sender]]
    if turn.lost is some(lost) { numbers.push(numbers[0] + lost + 1) }
    for number in numbers {
      counter = u16((first_counter + number) % 16384)
      pass.receive(turn.sender, encode(u16(turn.sender), counter, 0, 1, "{number}"), 0s)
      heard.add(number)
      next[turn.sender] = number + 1
    }
  }

  for sender in 0..3 { pass.end_receiver(sender, :exited(0), 0s) }

  output = pass.take_output()
  expect output.lines().map(number_in) == heard.keys().sorted()
  for line in output.lines() {
    number = number_in(line)
    counter = (first_counter + number) % 16384
    expect line.starts_with("\{\"sequence\":{number},\"counter\":{counter},")
  }

  report = pass.report(:finished)
  expect report.lost_packets == (next.max() else 0) - heard.size
  expect report.stations.all(station => station.frames.too_late + station.frames.conflict == 0)
}

fn Pass.send(edit self, sender: Sender, numbers: [Int]) {
  for number in numbers {
    @receive(sender, encode(u16(sender), u16(number % 16384), 0, 1, "{number}"), 0s)
  }
}

fn numbers_in(from: Int, to: Int) -> List<Int> { List.filled_by(to - from, index => from + index) }

test "a station whose buffered frames come after a long outage is back in the newest lap" {
  var pass = Pass.new(["steady", "faded"], 5s)
  pass.send(1, numbers_in(0, 8))
  pass.send(0, numbers_in(0, 20_000))
  pass.time_out(5s)
  pass.send(1, [8, 9] + numbers_in(20_000, 20_003))
  pass.send(0, [20_000, 20_002])
  for sender in 0..2 { pass.end_receiver(sender, :exited(0), 5s) }

  output = pass.take_output()
  expect output.lines().map(number_in).last_items(3) == [20_000, 20_001, 20_002]
}
