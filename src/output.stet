// Prints lines of packets, for a reader that may be slow or stuck. A signal shows here as a cancel
// of the calling task.
import io
import tasks

// After a signal, how long the reader of the output has to take each write.
const reader_grace = 60s

// A pipe takes a write of up to this size whole or not at all. It's Linux's PIPE_BUF.
const atomic_write_bytes = 4096

// A signal mustn't cut a line short, or drop packets that count as written. But a reader that's
// stuck mustn't cost the report.
pub fn print(lines: Str) {
  claim if succeeds { io.printed() == lines.bytes }

  delay_cancel(reader_grace, () => {
    var at = 0
    while at < lines.size {
      end = at + piece_size(lines.bytes[at..])
      io.write_stdout(lines.bytes[at..end])
      at = end
    }
  })
}

// The log may share the output's pipe, and be written while a print waits. So that a record can't
// land inside a line, each piece is as many whole lines as a pipe takes at once, or one longer
// line.
fn piece_size(lines: [u8]) -> Size {
  last_newline = lines.first_items(atomic_write_bytes).find_last('\n') else lines.find_or_end('\n')
  min(last_newline + 1, lines.size)
}

pub type Stage = printing | after_signal

// Prints the lines, and meanwhile runs `work(:printing)` in this task, until a signal or the end of
// the print cancels it. If that was a signal, `work(:after_signal)` runs while the print goes on.
pub fn print_during(lines: Str, work: fn(Stage)) {
  ended = tasks.Notify.new()
  (_, failure) = ended.watch(
    print_end => tasks.race(
      () => {
        work(:printing)
        if wait_for_cancel(print_end) is :signal { work(:after_signal) }
      },
      () => {
        failure = failure_of_print(lines)
        ended.wake_all()
        failure
      },
    )
  )

  if failure is some(e) { fail e }
}

type Cause = print_ended | signal

// The work's side of the race has to last until it's canceled, or it would cancel the print. A
// cancel doesn't say what caused it, so the print announces its end just before.
fn wait_for_cancel(print_end: tasks.Watch) -> Cause {
  _ = tasks.sleep(forever)
  if print_end.was_woken() { :print_ended } else { :signal }
}

// A side of a race can't fail, so the print's failure has to leave it as a value.
fn failure_of_print(lines: Str) -> io.Error? {
  print(lines) catch e { return e }
  none
}

// Runs `work`, which is canceled only once it has run for `delay` in a canceled task.
//
// `uncanceled` shields the work from this task's cancel. A watcher outside the shield does get that
// cancel, and passes it by a Notify to a timer inside, whose end is what cancels the work.
fn delay_cancel<E>(delay: Duration, work: fn() fails E) fails E {
  if tasks.is_canceled() { return tasks.uncanceled(delay, work) }

  canceled = tasks.Notify.new()
  tasks.cancel_when(
    () => tasks.uncanceled(
      forever,
      () => tasks.cancel_when(work, () => sleep_after(canceled, delay)),
    ),
    () => wake_when_canceled(canceled),
  )
}

fn sleep_after(start: tasks.Notify, delay: Duration) {
  if start.wait() is :woke { _ = tasks.sleep(delay) }
}

fn wake_when_canceled(notify: tasks.Notify) {
  _ = tasks.sleep(forever)
  notify.wake_all()
}
