// Compares a Pass with a slow model that keeps every frame, and whose numbers never wrap.
import codec
import io
import system { FakeDisk }
import ./merger { Arrival, Gap, GapReason }
import ./pass { Pass }
import ./recovered_file { RecoveredFile }
import ./report { FrameCounts }
import ./samples { encode }

with Fs, Disk, FileInfo, FileControl = FakeDisk.new()

const senders = [0, 1, 2]
const timeout = 2s

type Sender = Int where 0 <= it <= 2
data Part { index: u16, count: u16, payload: Text }

data Sent {
  sender: Sender,
  run: Int,  // How often its receiver had been restarted.
  number: Int,
  part: Part,
  at: Duration,
  arrival: Arrival,
  is_kept: Bool,
}

type Verdict = whole(Text) | lost(GapReason)

data Model {
  sent: List<Sent> = [],
  damaged: List<Sender> = [],
  timed_out: List<Sender> = [],
  ended: List<Sender> = [],
  failed: List<Sender> = [],  // Once for each failure after which a restart was due.
  restarted: List<Sender> = [],
  now: Duration = 0s,
  settled: (Int, Int)? = none,  // The first number of the pass, and the first that's unsettled.
  written: List<Int> = [],
  output: Text = "",
  gaps: List<Gap> = [],  // As they were declared.
  has_option: Bool = false,
  is_disk_full: Bool = false,
  has_failed_write: Bool = false,
  recovered: List<Int> = [],
  recovered_lines: Text = "",
}

fn Model.numbers(self) -> List<Int> { @sent.map(each => each.number) }

fn Model.reached(self, sender: Sender) -> Int {
  @sent.filter(each => each.sender == sender).map(each => each.number).max() else Int.min_value()
}

fn Model.run(self, sender: Sender) -> Int { @restarted.count(each => each == sender) }

fn Model.this_run(self, sender: Sender) -> List<Sent> {
  @sent.filter(each => each.sender == sender and each.run == @run(sender))
}

// Returns the number of the receiver's very first frame, if this one is the same.
fn Model.opening_like(self, sender: Sender, counter: Int, part: Part) -> Int? {
  opening = try @sent.first_where(each => each.sender == sender)
  if opening.number.floor_mod(16384) == counter and opening.part == part {
    opening.number
  } else {
    none
  }
}

// The furthest packet that counts when a lap is chosen. In a replay, that's the run's own.
fn Model.position(self, sender: Sender) -> Int {
  sent = @this_run(sender)
  is_replay = sent.first() is some(first)
    and @opening_like(sender, first.number.floor_mod(16384), first.part) is not none

  if is_replay { sent.map(each => each.number).max() else never } else { @reached(sender) }
}

// A station's time runs from its last frame, or from when it was overtaken if that's later.
fn Model.deadline(self, sender: Sender) -> Duration? {
  reached = @reached(sender)
  overtaking = try @sent.first_where(each => each.number > reached)
  heard = @sent.last_where(each => each.sender == sender)?.at else 0s
  max(overtaking.at, heard) + timeout
}

// Whether its last run failed. Unless the restart was called off, it's waiting for one.
fn Model.is_down(self, sender: Sender) -> Bool {
  @failed.count(each => each == sender) > @restarted.count(each => each == sender)
}

fn Model.is_running(self, sender: Sender) -> Bool {
  not @ended.has(sender) and not @is_down(sender)
}

fn Model.live(self) -> List<Sender> {
  var live = List<Sender>()
  for sender in senders {
    if not @ended.has(sender) and @now < (@deadline(sender) else forever) { live.push(sender) }
  }

  live
}

// Returns the first number from `low` on that has this counter.
fn first_with(counter: Int, low: Int) -> Int { low + (counter - low).floor_mod(16384) }

// Chooses a counter's lap, as NOTES.md says.
fn Model.number_for(self, sender: Sender, counter: Int, part: Part) -> Int {
  if @this_run(sender).is_empty() and @opening_like(sender, counter, part) is some(number) {
    return number
  }

  usual = @usual_number(sender, counter, part)
  earlier = usual - 16384
  jumps = @numbers().all(number => usual - number > 16)
  was_taken = @sent.any(each => {
    each.number == earlier and each.part == part and each.arrival is :first | :fill_in
  })

  has_been_past = @position(sender) > earlier
  if jumps and was_taken and not has_been_past { earlier } else { usual }
}

fn Model.usual_number(self, sender: Sender, counter: Int, part: Part) -> Int {
  numbers = @numbers()
  newest = numbers.max() else return counter
  var own = @settled?.0 else (numbers.min() else newest), back = 16, ahead = 16
  if @sent.find_last_where(each => each.sender == sender) is some(last) {
    own = @position(sender)
    if numbers[..last + 1].any(number => newest - number < 4096) {
      back = 1024
      ahead = 8191
    }
  }

  by_newest = first_with(counter, newest - 8192)
  by_own = first_with(counter, own - back)
  if by_own > own + ahead { return by_newest }

  taken = @sent.filter(each => each.number == by_own and each.arrival is :first | :fill_in)
  differs = taken.any(each => each.part.index == part.index and each.part != part)
  conflict = @sent.last_where(each => each.sender == sender and each.arrival is :conflict)
  follows_a_conflict = conflict is some(other) and (other.number - by_own).abs() is 1..=16
  is_unbroken = back == 1024 and (by_own - own).abs() <= 16
  if differs and (follows_a_conflict or not is_unbroken) { return by_newest }
  min(by_own, by_newest)
}

fn Model.parts(self, number: Int) -> List<Part> {
  @sent.filter(each => each.number == number and each.is_kept).map(each => each.part)
}

fn Model.verdict(self, number: Int) -> Verdict {
  parts = @parts(number)
  count = parts.first()?.count else return :lost(:missing)
  agreeing = parts[..parts.find_where(part => part.count != count) else parts.size]
  var payload = ""
  for index in 0..Int(count) {
    part = agreeing.first_where(each => each.index == index)
      else return :lost(if agreeing.size < parts.size { :disputed } else { :incomplete })

    payload.add(part.payload)
  }

  :whole(payload)
}

fn Model.arrival(self, number: Int, part: Part) -> Arrival {
  is_late = @numbers().any(each => each > number)
  repeat: Arrival = if is_late { :late_copy } else { :duplicate }
  if @settled is some((_, next)) and number < next and not @written.has(number) { return :too_late }

  parts = @parts(number)
  if parts.first() is some(first) and first.count != part.count { return :conflict }
  match parts.first_where(each => each.count == part.count and each.index == part.index) {
    some(earlier) => if earlier.payload == part.payload { repeat } else { :conflict }
    none => if is_late { :fill_in } else { :first }
  }
}

fn line_of(sequence: Int, counter: Int, payload: Str) -> Text {
  hex = codec.hex(payload)
  `{"sequence":` + "{sequence},\"counter\":{counter},\"payload\":\"{hex}\"}\n"
}

fn Model.settle(edit self) {
  numbers = @numbers()
  earliest = numbers.min() else return
  slowest = @live().map(sender => @reached(sender)).min() else Int.max_value()
  if @settled is none and slowest < earliest { return }

  (first, unsettled) = @settled else (earliest, earliest)
  var next = unsettled
  while numbers.filter(number => number >= next).min() is some(heard_of) {
    sequence = next - first
    counter = next.floor_mod(16384)
    match @verdict(next) {
      :whole(payload) => {
        @output.add(line_of(sequence, counter, payload))
        @written.push(next)
        next += 1
      }
      :lost(reason) => {
        if slowest <= next { return }
        packets = if reason is :missing { min(heard_of, slowest) - next } else { 1 }
        @gaps.push(Gap { sequence, counter, packets, reason })
        next += packets
      }
    }

    @settled = (first, next)
  }
}

fn Model.is_suspect(self) -> Bool { @sent.count(each => each.arrival is :conflict) >= 100 }

fn Model.keeps_late_frames(self) -> Bool {
  @has_option and not @has_failed_write and not @is_suspect()
}

fn Model.first(self) -> Int { @settled?.0 else panic("the pass hasn't begun") }

fn Model.recover(edit self, number: Int) {
  if @recovered.has(number) { return }
  :whole(payload) = @verdict(number) else return
  if @is_disk_full {
    @has_failed_write = true
  } else {
    @recovered.push(number)
    @recovered_lines.add(line_of(number - @first(), number.floor_mod(16384), payload))
  }
}

// A recovered packet has the first frame that came for each of its fragments.
fn Model.recovered_fragments(self, sender: Sender) -> Int {
  @recovered.sum(number => {
    frames = @sent.filter(each => each.number == number)
    used = [0, 1, 2].filter(index => index < frames[0].part.count).map(index => {
      frames.first_where(each => each.part.index == index) else panic("it's whole")
    })

    used.count(each => each.sender == sender and each.arrival is :too_late)
  })
}

// Cuts each declared gap on both sides of each packet of which something was kept.
fn Model.still_lost(self) -> List<Gap> {
  var lost = List<Gap>()
  for gap in @gaps {
    start = @first() + gap.sequence
    end = start + gap.packets
    kept = @sent.filter(each => each.is_kept and start <= each.number < end)
    cuts =
      Set.of([start, end] + kept.flat_map(each => [each.number, each.number + 1])).keys().sorted()
    for at, number in cuts[..cuts.size - 1] {
      if @recovered.has(number) { continue }
      lost.push(Gap {
        sequence: number - @first(),
        counter: number.floor_mod(16384),
        packets: cuts[at + 1] - number,
        reason: if @verdict(number) is :lost(reason) { reason } else { :incomplete },
      })
    }
  }

  lost
}

fn Model.frame_counts(self, sender: Sender) -> FrameCounts {
  arrivals = @sent.filter(each => each.sender == sender).map(each => each.arrival)
  corrupt = @damaged.count(each => each == sender)
  FrameCounts {
    total: arrivals.size + corrupt,
    late: arrivals.count(each => each is :fill_in | :late_copy | :too_late),
    corrupt,
    first: arrivals.count(each => each is :first),
    fill_in: arrivals.count(each => each is :fill_in),
    duplicate: arrivals.count(each => each is :duplicate),
    late_copy: arrivals.count(each => each is :late_copy),
    too_late: arrivals.count(each => each is :too_late),
    conflict: arrivals.count(each => each is :conflict),
  }
}

// Takes each step in both a Pass and the model, and compares all that can be seen of them.
data Trial {
  real: Pass = Pass.new(["a", "b", "c"], timeout, max_restarts: Int.max_value()),
  model: Model = Model {},
}

fn Trial.new(has_option: Bool) -> Trial {
  var trial = Trial { model: Model { has_option } }
  if has_option { trial.real.recover_into(RecoveredFile.create("late")) }
  trial
}

fn Trial.send(edit self, sender: Sender, packet: Int, part: Part, is_damaged: Bool = false) {
  if not @model.is_running(sender) { return }
  counter = u16(packet.floor_mod(16384))
  var bytes = encode(u16(sender), counter, part.index, part.count, part.payload)
  if is_damaged {
    bytes[18] ^= 1
    @model.damaged.push(sender)
  } else {
    number = @model.number_for(sender, counter, part)
    arrival = @model.arrival(number, part)
    is_kept = arrival is not :too_late or @model.keeps_late_frames()
    run = @model.run(sender)
    @model.sent.push(Sent { sender, run, number, part, at: @model.now, arrival, is_kept })
    if arrival is :too_late and is_kept { @model.recover(number) }
  }

  @real.receive(sender, bytes, @model.now)
  @compare()
}

fn Trial.wait(edit self) {
  were_live = @model.live()
  @model.now += 1s
  are_live = @model.live()
  @model.timed_out.extend(were_live.filter(sender => not are_live.has(sender)))
  @real.time_out(@model.now)
  @compare()
}

fn Trial.end(edit self, sender: Sender) {
  if @model.is_running(sender) {
    @real.end_receiver(sender, :exited(0), @model.now, Clock.monotonic())
  } else {
    @real.stop_restarting(sender)
  }

  @model.ended.push(sender)
  @compare()
}

// Makes a running receiver fail, or starts a waiting one again.
fn Trial.fail_or_restart(edit self, sender: Sender) {
  if @model.ended.has(sender) { return }
  if @model.is_down(sender) {
    @model.restarted.push(sender)
    @real.restart_receiver(sender, Clock.monotonic() + 1s)
  } else {
    @model.failed.push(sender)
    @real.end_receiver(sender, :exited(7), @model.now, Clock.monotonic())
  }

  @compare()
}

fn Trial.restart(edit self, sender: Sender) {
  for _ in 0..2 { @fail_or_restart(sender) }
}

fn Trial.set_disk(edit self, is_full: Bool) {
  @model.is_disk_full = is_full
  Fs.free_bytes = if is_full { 10 } else { 1_000_000 }
}

fn Trial.compare(edit self) {
  @model.settle()
  expect @real.take_output() == replace(edit @model.output, "")
  expect @real.next_deadline() == @model.live().filter_map(sender => @model.deadline(sender)).min()

  seen = @real.report(:unfinished)
  expect seen.gaps == if @model.has_option { @model.still_lost() } else { @model.gaps }
  expect seen.packets == @model.written.size and seen.suspect == @model.is_suspect()
  expect seen.recovered_packets == @model.recovered.size
  expect @real.has_failed_to_recover() == @model.has_failed_write
  expect @real.has_failed_receiver() == senders.any(sender => @model.is_down(sender))
  if @model.has_option { expect io.read_text("late") == @model.recovered_lines }
  for sender in senders {
    expect seen.stations[sender].recovered_fragments == @model.recovered_fragments(sender)
    expect seen.stations[sender].frames == @model.frame_counts(sender)
    expect seen.stations[sender].timeouts == @model.timed_out.count(each => each == sender)
    expect seen.stations[sender].restarts == @model.restarted.count(each => each == sender)
    expect (seen.stations[sender].exit is none) == @model.is_running(sender)
  }
}

table Shape    | index: u16 | count: u16 {
  only         | 0          | 1
  first_half   | 0          | 2
  second_half  | 1          | 2
  first_third  | 0          | 3
  second_third | 1          | 3
  last_third   | 2          | 3
}

// A fragment can come with either of two payloads.
data Content { shape: Shape, is_altered: Bool }

fn Content.part(self, number: Int) -> Part {
  payload = "<{number}.{@shape.index}{if @is_altered { "!" } else { "" }}>"
  Part { index: @shape.index, count: @shape.count, payload }
}

type Offset = Int where 0 <= it <= 7

type Step =
  | send(Sender, Offset, Content)
  | send_damaged(Sender, Offset)
  | end(Sender)
  | fail_or_restart(Sender)
  | wait

// With few numbers, frames often meet in one packet. The wrap comes between offsets 3 and 4.
test "a pass agrees with the model after every step" (steps: List<Step>) {
  var trial = Trial(has_option: each(false, true))
  spread = each(8, 2)
  for step in steps {
    match step {
      :send(sender, offset, content) => {
        number = 16384 - spread / 2 + offset % spread
        trial.send(sender, number, content.part(number))
      }
      :send_damaged(sender, offset) =>
        trial.send(sender, offset, Part { index: 0, count: 1, payload: "?" }, is_damaged: true)
      :end(sender) => trial.end(sender)
      :fail_or_restart(sender) => trial.fail_or_restart(sender)
      :wait => trial.wait()
    }
  }

  for sender in senders { trial.end(sender) }
}

data LateFrame { sender: Sender, offset: Offset, content: Content }

// Offsets 1 and 7 are written, so the others are gaps or come before the first. Some of them have
// fragments that came in time. The disk may be full for a while.
test "a pass agrees with the model when most frames are too late" (
  in_time: List<LateFrame>,
  too_late: List<LateFrame>,
  full_from: u8,
) {
  var trial = Trial(has_option: true)
  trial.send_whole(0, [16381])
  for sent in in_time.first_items(6).filter(sent => sent.offset > 1) {
    trial.send(0, 16380 + sent.offset, sent.content.part(sent.offset))
  }

  trial.send_whole(0, [16387])
  for _ in 0..2 { trial.wait() }
  for at, sent in too_late {
    trial.set_disk(is_full: full_from <= at < Int(full_from) + 3)
    trial.send(sent.sender, 16380 + sent.offset, sent.content.part(sent.offset))
  }

  for sender in senders { trial.end(sender) }
}

// The rules for choosing a lap change at these distances.
const edges = [0, 16, 1024, 4096, 7168, 8192]

type Edge = Int where 0 <= it < 6
type Nudge = Int where -1 <= it <= 1
type Distance = ahead(Edge, Nudge) | behind(Edge, Nudge) | anywhere(u16)
type Origin = own | newest | earlier_frame(u8)

type FarStep =
  | send(Sender, Origin, Distance, Content)
  | lead(Sender, Distance, Distance)  // Two frames, which each move the newest packet on.
  | restart(Sender)
  // A restart, and the receiver's first frame or another at its counter.
  | replay(Sender, Content?)
  | wait

fn Distance.packets(self) -> Int {
  match self {
    :ahead(edge, nudge) => edges[edge] + nudge
    :behind(edge, nudge) => nudge - edges[edge]
    :anywhere(packets) => packets
  }
}

fn Model.number_at(self, origin: Origin, sender: Sender) -> Int {
  numbers = @numbers()
  newest = numbers.max() else return 0
  match origin {
    :own => max(@position(sender), numbers.min() else newest)
    :newest => newest
    :earlier_frame(index) => numbers[Int(index) % numbers.size]
  }
}

// This sends any counter, including those that the rules put in the wrong lap.
test "a pass agrees with the model when its stations are laps apart" (steps: List<FarStep>) {
  var trial = Trial(has_option: each(false, true))
  for step in steps {
    match step {
      :send(sender, origin, distance, content) => {
        number = trial.model.number_at(origin, sender) + distance.packets()
        trial.send(sender, number, content.part(number))
      }
      :lead(sender, one, other) => for distance in [one, other] {
        number = trial.model.number_at(:newest, sender) + 8191 - distance.packets().abs() % 8191
        trial.send(sender, number, Content { shape: :only, is_altered: false }.part(number))
      }
      :restart(sender) => trial.restart(sender)
      :replay(sender, other) => {
        trial.restart(sender)
        Sent { number, part, .. } =
          trial.model.sent.first_where(each => each.sender == sender) else continue
        trial.send(sender, number, other.map(content => content.part(number)) else part)
      }
      :wait => trial.wait()
    }
  }

  for sender in senders { trial.end(sender) }
}

fn Trial.send_whole(edit self, sender: Sender, numbers: [Int]) {
  for number in numbers {
    @send(sender, number, Content { shape: :only, is_altered: false }.part(number))
  }
}

// The first station sends the same fragments at counter 100 in each lap, and stops short of it in
// the next. Then the second, which has sent nothing or got to about packet 100, sends that counter.
test "a pass agrees with the model when a frame may be from the lap before" {
  var trial = Trial(has_option: each(false, true))
  trial.send_whole(0, [0])
  reached: Int? = each(none, 100, 101)
  if reached is some(number) {
    trial.send(1, number, Part { index: 0, count: 2, payload: "<100.0>" })
  }

  laps = each(1, 2)
  taken: List<Shape> = each([:only], [:first_half], [:first_half, :second_half])
  for lap in 0..laps {
    for shape in taken {
      trial.send(0, 100, Content { shape, is_altered: false }.part(100))
    }

    trial.send_whole(0, [lap * 16384 + 4000, lap * 16384 + 8293])
  }

  trial.send_whole(0, [laps * 16384 + 100 - each(16, 17, 8191)])

  // Once the others have timed out, the earlier packet is written or is a gap.
  if each(false, true) {
    for _ in 0..2 { trial.wait() }
  }

  content = Content { shape: each(:only, :first_half, :second_half), is_altered: each(false, true) }
  trial.send(1, 100, content.part(100))
  trial.send_whole(1, [101])
  for sender in senders { trial.end(sender) }
}
