// One pass of the satellite: turns what the receivers write into lines of packets, log
// records and a report.
import codec
import exec
import json { Json }
import logging
import ./frame { Damage, Frame }
import ./merger { Arrival, Gap, LateFragment, Merger, Packet }
import ./recovered_file { RecoveredFile }
import ./recovery { Recovery }
import ./report { Ending, FrameCounts, Report, StationReport }
import ./runs { Restarts, Runs }
import ./stream

// With this many conflicts among its stations, a pass mustn't be archived unchecked.
const suspect_conflicts = 100

data PacketLine is Json { sequence: Int, counter: Int, payload: Text }

type Receiver {
  number: Int,  // Its position on the command line, from 1.
  command: Text,
  runs: Runs,
  reader: stream.Reader = stream.Reader.new(),
  frames: FrameCounts = FrameCounts {},
  timeouts: Int = 0,
  recovered_fragments: Int = 0,
}

fn Receiver.report(self) -> StationReport {
  StationReport {
    receiver: @command,
    station: @reader.station,
    exit: @runs.exit().map(report.describe_exit),
    timeouts: @timeouts,
    restarts: @runs.restarts,
    recovered_fragments: @recovered_fragments,
    frames: @frames,
  }
}

// Logs a record that says which receiver it's about, and which station once that's known.
fn Receiver.log(
  self,
  level: logging.Level,
  message: LogLine,
  fields: [(LogLine, LogLine)] = [],
  numbers: [(LogLine, Int)] = [],
) {
  if not Log.is_enabled(level) { return }
  var all_numbers: List<(LogLine, Int)> = [("receiver", @number)]
  if @reader.station is some(station) { all_numbers.push(("station", station)) }
  all_numbers.extend(numbers)
  logging.log(level, message, fields, all_numbers)
}

table record_for(arrival: Arrival) -> (logging.Level, LogLine)? {
  :first                   => none
  :fill_in                 => (:debug, "fill-in")
  :duplicate or :late_copy => (:debug, "duplicate frame")
  :too_late                => (:warn, "frame too late")
  :conflict                => (:warn, "conflicting frame")
}

data Line { packet: Packet, text: Text }

// Receivers are known by their index. `now` is the stations' time, which is measured from the start
// of the pass and stops while that's held up. Restarts go by the real clock.
pub type Pass {
  receivers: List<Receiver>,
  merger: Merger,
  output: Text = "",
  packets: Int = 0,
  recovery: Recovery = Recovery.new(),
  recovered_file: RecoveredFile? = none,
  recovered_packets: Int = 0,
  // Only proofs keep these: every line of the pass, and all that `take_output` has returned.
  lines: ProofOnly<List<Line>> = proof_only([]),
  pub readonly taken: ProofOnly<List<u8>> = proof_only([]),
  recovered_lines: ProofOnly<List<Line>> = proof_only([]),
}
  // The output is each line once, and nothing else.
  claim @taken + @output.bytes == text_of(@lines)
  claim every line in @lines { is_line_for(line.text, line.packet) }

  // The lines are of the merger's own packets, with nothing changed on the way.
  claim @lines.map(line => line.packet) == @merger.packets

  // No packet has two lines, and the lines are in order.
  claim every later, line in @lines {
    every earlier in 0..later { @lines[earlier].packet.sequence < line.packet.sequence }
  }

  // Each settled packet has a line or is in a gap, and never both.
  claim every line in @lines {
    0 <= line.packet.sequence < @merger.settled_count()
      and line.packet.counter == @merger.counter_of(line.packet.sequence)
  }

  claim every sequence in 0..@merger.settled_count() {
    has_line(@lines, sequence) != merger.is_in_gap(@merger.gaps, sequence)
  }

  claim @packets == @lines.size
  claim @packets + @merger.gaps.sum(gap => gap.packets) == @merger.settled_count()

  // The file has a line for each recovered packet, which reads back as it. Without a file, nothing
  // is kept.
  claim match @recovered_file {
    some(file) => file.written == text_of(@recovered_lines)
    none => @recovery.is_empty() and @recovered_lines.is_empty()
  }

  claim every line in @recovered_lines {
    is_line_for(line.text, line.packet)
      and @merger.has_given_up_on(line.packet.sequence)
      and line.packet.counter == @merger.counter_of(line.packet.sequence)
  }

  claim @recovered_lines.map(line => line.packet) == @recovery.packets
  claim @recovered_packets == @recovered_lines.size

  // Only packets that the merger has given up on are kept or recovered.
  claim every sequence: Int {
    if @recovery.knows(sequence) { @merger.has_given_up_on(sequence) }
  }

  // Unless the file has failed, no packet is left lost once its kept fragments are whole.
  claim (@recovered_file is some(file) and file.has_failed)
    or every sequence: Int { not @recovery.holds_whole(sequence) }

  claim every method except [take_output] { @taken == old @taken }

  // A station ends only when it's told to, so one that's waiting to restart still holds up gaps.
  claim every method except [end_receiver, stop_restarting, end_station] {
    every index: Int {
      if @merger.has_ended(index) { (old @merger).has_ended(index) }
    }
  }

  // No line is taken back, and nothing that could be settled is left for later.
  claim every method { (old @lines).is_prefix_of(@lines) }
  claim every method {
    if old @merger.has_to_wait() { @merger.has_to_wait() }
  }

spec fn text_of(lines: [Line]) -> [u8] { lines.flat_map(line => line.text.bytes) }

// All of the pass's lines so far.
pub spec fn Pass.text(self) -> [u8] { text_of(@lines) }

spec fn has_line(lines: [Line], sequence: Int) -> Bool {
  any line in lines { line.packet.sequence == sequence }
}

// Whether the text is one line of JSON, which reads back as the packet.
spec fn is_line_for(text: [u8], packet: Packet) -> Bool {
  text.last() == '\n' and any fields: PacketLine {
    json.spells(text[..text.size - 1], fields)
      and fields.sequence == packet.sequence
      and fields.counter == packet.counter
      and codec.hex_decoded(fields.payload) == packet.payload
  }
}

pub fn Pass.new(commands: [Text], timeout: Duration, max_restarts: Restarts = 0) -> Pass {
  claim result.merger.has_to_wait() and result.taken.is_empty() and result.text().is_empty()
  claim result.recovered_file is none

  receivers = List.filled_by(commands.size, index => {
    Receiver { number: index + 1, command: commands[index], runs: Runs.new(max_restarts) }
  })

  Pass { receivers, merger: Merger.new(commands.size, timeout) }
}

// Turns recovery on. Call it before the first frame.
pub fn Pass.recover_into(edit self, take file: RecoveredFile) {
  proved require @recovered_file is none, file.written.is_empty()
  claim @text() == old @text()

  @recovered_file = file
}

pub fn Pass.sync_recovered(edit self) {
  if edit @recovered_file is some(file) { file.sync() }
}

pub fn Pass.has_failed_to_recover(self) -> Bool {
  @recovered_file is some(file) and file.has_failed
}

// The late frames of a suspect pass may be from another lap.
fn Pass.is_recovering(self) -> Bool {
  @recovered_file is some(file) and not file.has_failed and not @is_suspect()
}

pub fn Pass.receive(edit self, index: Size, chunk: [u8], now: Duration) {
  @handle(index, @receivers[index].reader.add(chunk), now)
}

// Logs a line that a receiver wrote to its standard error.
pub fn Pass.relay_error(self, index: Size, line: Str) {
  @receivers[index].log(:info, "receiver said", [("text", "{line}")])
}

fn Pass.is_waiting_to_restart(self, index: Size) -> Bool {
  @receivers[index].runs.due() is not none
}

// Ends a run. If there's to be another, it could still fill a hole, so the station doesn't end.
pub fn Pass.end_receiver(
  edit self,
  index: Size,
  status: exec.ExitStatus,
  now: Duration,
  clock: MonotonicTime,
) {
  claim @is_waiting_to_restart(index) or @merger.has_ended(index)
  claim every other: Int {
    if @merger.has_ended(other) {
      (old @merger).has_ended(other) or (other == index and not @is_waiting_to_restart(index))
    }
  }

  @handle(index, @receivers[index].reader.finish(), now)
  edit receiver = @receivers[index]
  receiver.runs.end(status, clock)
  level: logging.Level = if receiver.runs.has_failed() { :error } else { :info }
  receiver.log(level, "receiver ended", [("exit", "{report.describe_exit(status)}")])

  if not @is_waiting_to_restart(index) { @end_station(index) }
}

// Calls off the receiver's restarts. If it was waiting for one, that ends its station.
pub fn Pass.stop_restarting(edit self, index: Size) {
  claim every other: Int {
    @merger.has_ended(other)
      == ((old @merger).has_ended(other) or (other == index and old @is_waiting_to_restart(index)))
  }

  was_waiting = @is_waiting_to_restart(index)
  @receivers[index].runs.stop_restarting()
  if was_waiting { @end_station(index) }
}

// Stops waiting for a station whose receiver won't run again.
fn Pass.end_station(edit self, index: Size) {
  claim @merger.has_ended(index)

  @merger.end(index)
  @settle()
}

pub fn Pass.next_restart(self) -> MonotonicTime? {
  @receivers.filter_map(each => each.runs.due()).min()
}

pub fn Pass.is_restart_due(self, index: Size, clock: MonotonicTime) -> Bool {
  @receivers[index].runs.is_due(clock)
}

pub fn Pass.restart_receiver(edit self, index: Size, clock: MonotonicTime) {
  proved require @is_restart_due(index, clock)
  claim @receivers[index].runs.restarts == (old @receivers)[index].runs.restarts + 1

  @merger.restart(index)
  edit receiver = @receivers[index]
  receiver.runs.restart(clock)
  receiver.log(:warn, "receiver restarted", numbers: [("restart", receiver.runs.restarts)])
}

pub fn Pass.has_failed_receiver(self) -> Bool { @receivers.any(each => each.runs.has_failed()) }

pub fn Pass.next_deadline(self) -> Duration? { @merger.next_deadline() }

pub fn Pass.time_out(edit self, now: Duration) {
  for index in @merger.time_out(now) {
    @receivers[index].timeouts += 1
    @receivers[index].log(:warn, "station timed out")
  }

  @settle()
}

pub fn Pass.output_size(self) -> Size { @output.size }

// Returns the lines of the packets that have been settled since the last call.
pub fn Pass.take_output(edit self) -> Text {
  claim @taken == old @taken + result.bytes and @taken == @text()

  @taken = proof_only(@taken + @output.bytes)
  replace(edit @output, "")
}

fn Pass.conflicts(self) -> Int { @receivers.sum(each => each.frames.conflict) }

pub fn Pass.is_suspect(self) -> Bool { @conflicts() >= suspect_conflicts }

pub fn Pass.report(self, ending: Ending) -> Report {
  claim result.suspect == (result.stations.sum(station => station.frames.conflict) >= 100)
  claim result.ending == ending and result.packets == @lines.size
  claim result.recovered_packets == @recovered_lines.size
  claim if @recovered_file is none {
    result.gaps == @merger.gaps and result.recovered_packets == 0
  }

  // Each settled packet is in exactly one place, and any other is in neither the output nor a gap.
  claim every sequence: Int {
    in_file = @recovered_lines.count(line => line.packet.sequence == sequence)
    elsewhere = Int(has_line(@lines, sequence)) + Int(merger.is_in_gap(result.gaps, sequence))
    if sequence < 0 {
      in_file <= 1 and elsewhere == 0
    } else {
      in_file + elsewhere == Int(sequence < @merger.settled_count())
    }
  }

  claim recovery.are_in_order(result.gaps)
  claim every part in result.gaps {
    any gap in @merger.gaps { @recovery.is_part_of(part, gap) }
  }

  spec from_gaps = @recovery.packets.count(packet => packet.sequence >= 0)
  claim result.lost_packets == result.gaps.sum(gap => gap.packets)
  claim result.packets + from_gaps + result.lost_packets == @merger.settled_count()

  // Once the receivers have ended, that's every packet from the first to the newest.
  claim if @merger.has_to_wait() and @merger.all_have_ended() {
    result.packets + from_gaps + result.lost_packets == @merger.span()
  }

  proof count_same(
    @recovery.packets,
    packet => packet.sequence >= 0,
    packet => merger.is_in_gap(@merger.gaps, packet.sequence),
  )

  gaps = @recovery.still_lost(@merger.gaps)
  Report {
    ending,
    suspect: @is_suspect(),
    packets: @packets,
    recovered_packets: @recovered_packets,
    lost_packets: gaps.sum(gap => gap.packets),
    gaps,
    stations: @receivers.map(each => each.report()),
  }
}

fn Pass.handle(edit self, index: Size, take items: List<stream.Item>, now: Duration) {
  for item in take items {
    match take item {
      :good(found) => @handle_good(index, found, now)
      :corrupt(damage) => @handle_corrupt(index, damage)
      :waiting => @merger.hear(index, now)
    }
  }
}

fn Pass.handle_good(edit self, index: Size, take found: Frame, now: Duration) {
  counter = found.counter
  fragment = found.fragment.index
  merger.Receipt { arrival, late } = @merger.accept(index, found, now)
  @receivers[index].frames.add_good(arrival)
  if record_for(arrival) is some((level, message)) {
    @receivers[index].log(level, message, numbers: [("counter", counter), ("fragment", fragment)])
  }

  if arrival is :conflict and @conflicts() == suspect_conflicts { logging.error("pass is suspect") }
  if take late is some(late_fragment) and @is_recovering() { @recover(index, late_fragment) }

  // Settling after every frame keeps the result from depending on where the chunks end.
  @settle()
}

// A packet is written before the next frame is looked at, since a failure changes what that does.
fn Pass.recover(edit self, index: Size, take late: LateFragment) {
  proved require @recovered_file is some(file) and not file.has_failed
  proved require @merger.has_given_up_on(late.sequence)
  proved require late.counter == @merger.counter_of(late.sequence)

  // Recovering a packet changes nothing that standard output depends on.
  claim identical(@merger, old @merger) and @lines == old @lines and @output == old @output

  packet = @recovery.add(index, late) else return
  edit file = @recovered_file else panic("recovery is on")
  text = line_for(packet)
  if not file.add(text) { return }

  @recovered_lines = proof_only(@recovered_lines + [Line { packet, text }])
  @recovered_packets += 1
  for sender in @recovery.mark_recovered(packet) { @receivers[sender].recovered_fragments += 1 }

  logging.log(:info, "packet recovered", numbers: [
    ("sequence", packet.sequence),
    ("counter", packet.counter),
  ])
}

fn Pass.handle_corrupt(edit self, index: Size, damage: Damage) {
  @receivers[index].frames.add_corrupt()
  @receivers[index].log(:warn, "corrupt frame", [("damage", "{damage.name}")])
}

fn Pass.settle(edit self) {
  claim @merger.has_to_wait()

  while @merger.settle_next() is some(settled) {
    match take settled {
      :packet(packet) => {
        text = line_for(packet)
        @output.add(text)
        @lines = proof_only(@lines + [Line { packet, text }])
        @packets += 1
      }
      :gap(gap, had_come) => {
        log_gap(gap)
        if take had_come is some(held) and @is_recovering() { @recovery.keep(gap.sequence, held) }
      }
    }
  }
}

fn line_for(packet: Packet) -> Text {
  claim is_line_for(result, packet)

  Packet { sequence, counter, payload } = packet
  json.encode(PacketLine { sequence, counter, payload: codec.hex(payload) }) + "\n"
}

fn log_gap(gap: Gap) {
  logging.log(:warn, "gap", fields: [("reason", "{gap.reason.name}")], numbers: [
    ("sequence", gap.sequence),
    ("counter", gap.counter),
    ("packets", gap.packets),
  ])
}
