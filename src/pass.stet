// One pass of the satellite: turns what the receivers write into lines of packets, and a report.
import codec
import exec
import json { Json }
import ./merger { Merger }
import ./report { Ending, Report, StationReport }
import ./stream

data PacketLine is Json { sequence: Int, counter: Int, payload: Text }

type Receiver { reader: stream.Reader = stream.Reader.new(), report: StationReport }

// Receivers are known by their index, and times are measured from the start of the run.
pub type Pass {
  receivers: List<Receiver>,
  merger: Merger,
  output: Text = "",
  packets: Int = 0,
  pub readonly has_failed_receiver: Bool = false,
}

pub fn Pass.new(commands: [Text], timeout: Duration) -> Pass {
  receivers = commands.map(command => Receiver { report: StationReport { receiver: command } })
  Pass { receivers, merger: Merger.new(commands.size, timeout) }
}

pub fn Pass.receive(edit self, index: Size, chunk: [u8], now: Duration) {
  @handle(index, @receivers[index].reader.add(chunk), now)
}

pub fn Pass.end_receiver(edit self, index: Size, status: exec.ExitStatus, now: Duration) {
  @handle(index, @receivers[index].reader.finish(), now)
  @receivers[index].report.exit = report.describe_exit(status)
  if status is not :exited(0) { @has_failed_receiver = true }
  @merger.end(index)
  @settle()
}

pub fn Pass.next_deadline(self) -> Duration? { @merger.next_deadline() }

pub fn Pass.time_out(edit self, now: Duration) {
  for index in @merger.time_out(now) { @receivers[index].report.timeouts += 1 }
  @settle()
}

// Returns the lines of the packets that have been settled since the last call.
pub fn Pass.take_output(edit self) -> Text { replace(edit @output, "") }

pub fn Pass.report(self, ending: Ending) -> Report {
  Report {
    ending,
    packets: @packets,
    lost_packets: @merger.gaps.sum(gap => gap.packets),
    gaps: @merger.gaps,
    stations: @receivers.map(each => StationReport { ..each.report, station: each.reader.station }),
  }
}

// Settling after every frame keeps the result from depending on where the chunks end.
fn Pass.handle(edit self, index: Size, take items: List<stream.Item>, now: Duration) {
  for item in take items {
    edit counts = @receivers[index].report.frames
    match take item {
      :good(frame) => counts.add_good(@merger.accept(index, frame, now))
      :corrupt(_) => counts.add_corrupt()
    }

    @settle()
  }
}

fn Pass.settle(edit self) {
  while @merger.settle_next() is some(settled) {
    if settled is :packet(merger.Packet { sequence, counter, payload }) {
      @output.add(json.encode(PacketLine { sequence, counter, payload: codec.hex(payload) }))
      @output.push('\n')
      @packets += 1
    }
  }
}
