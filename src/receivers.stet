// Runs the receivers, feeds what they write to a Pass, and prints its packets.
import children { Children }
import exec
import io
import tasks
import ./pass { Pass }

pub type Receivers { running: Children<Size>, started: MonotonicTime }

// Each command is a shell line from the operator.
pub fn Receivers.start(commands: [Text]) -> Receivers {
  var running = Children<Size>.new(max_queued_bytes: 0)  // They're sent no input.
  for index, command in commands {
    options = exec.Start { output: :pipe, error: :pipe, group: :tree(0s) }
    started = exec.start(exec.any_program("sh", ["-c", command]), options)
    if not running.add(index, started) { panic("each receiver has its own index") }
  }

  Receivers { running, started: Clock.monotonic() }
}

// Merges until every receiver has ended.
pub fn Receivers.merge(edit self, edit pass: Pass) {
  while not @running.is_empty() {
    @wait_for_round(edit pass)
    lines = pass.take_output()
    if not lines.is_empty() { io.write_stdout(lines) }
  }
}

fn Receivers.wait_for_round(edit self, edit pass: Pass) {
  limit = pass.next_deadline().map(deadline => max(deadline - @elapsed(), 0s)) else forever
  tasks.limit_waits(limit, () => @running.wait())

  now = @elapsed()
  while @running.next() is some(event) {
    match event {
      :output(index, chunk) => pass.receive(index, chunk, now)
      :exited(index, result) => pass.end_receiver(index, result.status, now)
      :error(index, chunk) => pass.relay_errors(index, chunk)
      :writable(_) => {}
    }
  }

  // This comes after the reading, so that a station isn't blamed for frames that sat in its pipe
  // while the output was blocked.
  pass.time_out(now)
}

fn Receivers.elapsed(self) -> Duration { Clock.monotonic() - @started }
