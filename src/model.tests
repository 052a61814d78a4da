// Compares the merger with a slow model that keeps every frame, and whose numbers never wrap.
import ./frame { Fragment, Frame }
import ./merger { Merger }

type Sender = Int where 0 <= it <= 2
type Number = Int where 0 <= it <= 7
type Part = only | first_half | second_half
type Step = send(Sender, Number, Part) | end(Sender) | wait

const first_counter = 16380  // The wrap comes between numbers 3 and 4.
const timeout = 2s

data Sent { sender: Sender, number: Number, part: Part, at: Duration }

data Model {
  sent: List<Sent> = [],
  ended: List<Sender> = [],
  now: Duration = 0s,
  next: Int? = none,
  lines: List<Text> = [],
}

fn Model.reached(self, sender: Int) -> Int {
  @sent.filter(each => each.sender == sender).map(each => each.number).max() else -1
}

// A station's time runs from its last frame, or from when it was overtaken if that's later.
fn Model.is_live(self, sender: Sender) -> Bool {
  if @ended.has(sender) { return false }
  overtaking = @sent.first_where(each => each.number > @reached(sender)) else return true
  heard = @sent.last_where(each => each.sender == sender)?.at else 0s
  @now < max(overtaking.at, heard) + timeout
}

fn Model.all_are_past(self, number: Int) -> Bool {
  [0, 1, 2].all(sender => not @is_live(sender) or @reached(sender) > number)
}

fn Model.verdict(self, number: Int) -> Str {
  var parts = List<Part>()
  for each in @sent.filter(each => each.number == number) {
    if each.part is :only {
      return if parts.is_empty() { "whole" } else { "disputed" }
    }

    parts.push_unique(each.part)
    if parts.size == 2 { return "halves" }
  }

  if parts.is_empty() { "missing" } else { "incomplete" }
}

fn Model.settle(edit self) {
  numbers = @sent.map(each => each.number)
  earliest = numbers.min() else return
  if not @all_are_past(earliest - 1) and @next is none { return }
  for number in (@next else earliest)..=(numbers.max() else earliest) {
    verdict = @verdict(number)
    if verdict != "whole" and verdict != "halves" and not @all_are_past(number) { return }
    @lines.push("{(first_counter + number) % 16384} {verdict}")
    @next = number + 1
  }
}

fn fragment_of(part: Part) -> Fragment {
  match part {
    :only => Fragment { index: 0, count: 1, payload: copy "whole".bytes }
    :first_half => Fragment { index: 0, count: 2, payload: copy "hal".bytes }
    :second_half => Fragment { index: 1, count: 2, payload: copy "ves".bytes }
  }
}

test "the merger agrees with a model after every step" (steps: List<Step>) {
  var real = Merger.new(3, timeout), model = Model {}, lines = List<Text>()
  for step in steps + [:end(0), :end(1), :end(2)] {
    match step {
      :send(sender, number, part) => if not model.ended.has(sender) {
        counter = (first_counter + number) % 16384
        frame = Frame { station: u16(sender), counter, fragment: fragment_of(part) }
        _ = real.accept(sender, frame, model.now)
        model.sent.push(Sent { sender, number, part, at: model.now })
      }
      :end(sender) => {
        real.end(sender)
        model.ended.push(sender)
      }
      :wait => {
        model.now += 1s
        _ = real.time_out(model.now)
      }
    }

    model.settle()
    while real.settle_next() is some(settled) {
      match settled {
        :packet(packet) => lines.push("{packet.counter} {packet.payload.utf8_lossy()}")
        :gap(gap) => for offset in 0..gap.packets {
          lines.push("{(gap.counter + offset) % 16384} {gap.reason.name}")
        }
      }
    }

    expect lines == model.lines
  }
}
