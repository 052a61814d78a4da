// Runs the receivers, feeds what they write to a Pass, and hands its lines to the output.
import children { Children }
import exec
import io
import logging
import streams { LineReader }
import tasks
import ./output
import ./pass { Pass }
import ./report { Ending }

// How long a receiver has to finish, between SIGTERM and SIGKILL.
const grace = 2s

// With more output than this waiting behind a print, the receivers aren't read.
const max_waiting_bytes = 64 << 20

// The most that the stations' time moves on between two rounds of reading. Any longer, and the
// program was held up, as by a blocked log, and the receivers may have been waiting for it.
const max_time_away = 100ms

// A receiver that never ends its line of errors mustn't fill the memory.
const max_error_line_bytes = 1 << 20

pub type Receivers {
  running: Children<Size>,
  commands: List<Text>,
  errors: List<LineReader>,
  last_read: MonotonicTime,
  elapsed: Duration = 0s,  // The stations' time, as of `last_read`.
  were_stopped: Bool = false,
}

// Each command is a shell line from the operator.
pub fn Receivers.start(commands: [Text]) -> Receivers {
  var running = Children<Size>.new(max_queued_bytes: 0)  // They're sent no input.
  for index, command in commands { start_run(edit running, index, command) }

  errors = List.filled_by(commands.size, _ => LineReader.new(max_error_line_bytes))
  Receivers { running, commands, errors, last_read: Clock.monotonic() }
}

// A run is a tree, so it has ended only once all of its processes are gone.
fn start_run(edit running: Children<Size>, index: Size, command: Str) {
  options = exec.Start { output: :pipe, error: :pipe, group: :tree(0s) }
  started = exec.start(exec.any_program("sh", ["-c", command]), options)
  if not running.add(index, started, stop: exec.StopOptions { grace }) {
    panic("a receiver has one run at a time")
  }
}

// Merges until every receiver has ended. If the task is canceled, it stops them, and merges what
// they had still written, so that the packets behind an open hole come out.
pub fn Receivers.run(edit self, edit pass: Pass) -> Ending {
  // Unless the output is lost, it's exactly the pass's lines.
  claim if old pass.text().is_empty() and result is not :output_lost { io.printed() == pass.text() }

  {
    @merge(edit pass)
    @stop(edit pass)
    output.print(pass.take_output())
    if @were_stopped { :interrupted } else { :finished }
  } catch e {
    logging.error("packets were lost", [("cause", "{e}")])
    @running.stop_all()
    :output_lost
  }
}

fn Receivers.merge(edit self, edit pass: Pass) {
  claim if succeeds {
    io.printed() is some(printed) and pass.taken == old pass.taken + printed
  }

  while not @have_ended(pass) and not tasks.is_canceled() {
    if pass.output_size() == 0 { @wait_for_round(edit pass) }
    if pass.output_size() > 0 { @merge_while_printing(edit pass, pass.take_output()) }
    @restart_due(edit pass)
  }
}

// The pass goes on during the print, since receivers that were left unread would drift apart.
fn Receivers.merge_while_printing(edit self, edit pass: Pass, lines: Str) {
  claim if succeeds { io.printed() == lines.bytes }
  claim pass.taken == old pass.taken

  output.print_during(lines, stage => match stage {
    :printing => @merge_while_there_is_room(edit pass)
    :after_signal => @stop(edit pass)
  })
}

fn Receivers.merge_while_there_is_room(edit self, edit pass: Pass) {
  while not tasks.is_canceled()
      and not @have_ended(pass)
      and pass.output_size() <= max_waiting_bytes {
    @wait_for_round(edit pass)
    @restart_due(edit pass)
  }
}

fn Receivers.have_ended(self, pass: Pass) -> Bool {
  @running.is_empty() and pass.next_restart() is none
}

fn Receivers.restart_due(edit self, edit pass: Pass) {
  // Nothing is started without being counted.
  claim start_run.calls.size == Pass.restart_receiver.calls.size

  for index, command in @commands {
    clock = Clock.monotonic()
    if not pass.is_restart_due(index, clock) { continue }

    // A signal is only noticed at a wait, and one may have come while the log was blocked. A sleep
    // of 0s doesn't look for one.
    if tasks.sleep(1ms) is not :woke { return }

    // If a signal comes meanwhile, the run is stopped like any other, and hasn't failed to start.
    tasks.uncanceled(forever, () => start_run(edit @running, index, command))
    @errors[index] = LineReader.new(max_error_line_bytes)
    pass.restart_receiver(index, clock)
  }
}

// Stops any receivers that are running, and gives up on those that are waiting to restart. They're
// read however much output is waiting, or a slow reader would use up their grace period.
fn Receivers.stop(edit self, edit pass: Pass) {
  if @have_ended(pass) { return }
  @were_stopped = true
  for index in 0..@commands.size { @running.stop(index) }
  for index in 0..@commands.size { pass.stop_restarting(index) }

  tasks.uncanceled(forever, () => while not @running.is_empty() { @wait_for_round(edit pass) })
}

fn Receivers.wait_for_round(edit self, edit pass: Pass) {
  began = Clock.monotonic()
  @elapsed += min(began - @last_read, max_time_away)
  until_timeout = pass.next_deadline().map(deadline => deadline - @elapsed) else forever
  until_restart = pass.next_restart().map(due => due - began) else forever
  tasks.limit_waits(max(min(until_timeout, until_restart), 0s), () => @running.wait())
  @last_read = Clock.monotonic()
  @elapsed += @last_read - began

  now = @elapsed
  while @running.next() is some(event) {
    match event {
      :output(index, chunk) => pass.receive(index, chunk, now)
      :exited(index, result) => {
        @relay_errors(pass, index, [], has_ended: true)
        pass.end_receiver(index, result.status, now, @last_read)
      }
      :error(index, chunk) => @relay_errors(pass, index, chunk, has_ended: false)
      :writable(_) => {}
    }
  }

  // This comes after the reading, so that a station isn't blamed for frames that sat in its pipe.
  pass.time_out(now)
}

fn Receivers.relay_errors(
  edit self,
  pass: Pass,
  index: Size,
  take chunk: List<u8>,
  has_ended: Bool,
) {
  edit lines = @errors[index]
  loop {
    has_line = lines.next_from_buffer(edit chunk, has_ended) catch _ {
      pass.relay_error(index, "(a line that's too long to log)")
      continue
    }

    if not has_line { return }
    pass.relay_error(index, lines.line().utf8_lossy())
  }
}
