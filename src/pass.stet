// One pass of the satellite: turns what the receivers write into lines of packets.
import codec
import json { Json }
import ./merger { Merger }
import ./stream

data PacketLine is Json { sequence: Int, counter: Int, payload: Text }

type Receiver { reader: stream.Reader = stream.Reader.new() }

// Receivers are known by their index, and times are measured from the start of the run.
pub type Pass { receivers: List<Receiver>, merger: Merger, output: Text = "" }

pub fn Pass.new(commands: [Text], timeout: Duration) -> Pass {
  Pass { receivers: commands.map(_ => Receiver {}), merger: Merger.new(commands.size, timeout) }
}

pub fn Pass.receive(edit self, index: Size, chunk: [u8], now: Duration) {
  @handle(index, @receivers[index].reader.add(chunk), now)
}

pub fn Pass.end_receiver(edit self, index: Size, now: Duration) {
  @handle(index, @receivers[index].reader.finish(), now)
  @merger.end(index)
  @settle()
}

pub fn Pass.next_deadline(self) -> Duration? { @merger.next_deadline() }

pub fn Pass.time_out(edit self, now: Duration) {
  _ = @merger.time_out(now)
  @settle()
}

// Returns the lines of the packets that have been settled since the last call.
pub fn Pass.take_output(edit self) -> Text { replace(edit @output, "") }

// Settling after every frame keeps the result from depending on where the chunks end.
fn Pass.handle(edit self, index: Size, take items: List<stream.Item>, now: Duration) {
  for item in take items {
    if take item is :good(frame) {
      _ = @merger.accept(index, frame, now)
      @settle()
    }
  }
}

fn Pass.settle(edit self) {
  while @merger.settle_next() is some(settled) {
    if settled is :packet(merger.Packet { sequence, counter, payload }) {
      @output.add(json.encode(PacketLine { sequence, counter, payload: codec.hex(payload) }))
      @output.push('\n')
    }
  }
}
