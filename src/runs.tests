// Ends each run with the next status, for as long as there's another run. Returns how many began.
fn count_starts(take runs: Runs, statuses: [exec.ExitStatus]) -> Int {
  var now = Clock.monotonic(), starts = 1
  for status in statuses {
    runs.end(status, now)
    now += 1h
    if not runs.is_due(now) { break }
    runs.restart(now)
    starts += 1
  }

  starts
}

test "a receiver that keeps failing is started N + 1 times" {
  n = each(0..4)
  status: exec.ExitStatus = each(:exited(1), :killed(9), :needs_terminal, :failed(:busy))
  expect count_starts(Runs.new(n), List.filled(10, status)) == n + 1
}

test "a receiver that exits with 0 or is stopped is finished" {
  last: exec.ExitStatus = each(:exited(0), :canceled)
  expect count_starts(Runs.new(9), [last]) == 1
  expect count_starts(Runs.new(Int.max_value()), [:exited(7), last]) == 2
}

test "a restart comes one second after the failure, and only once" {
  var runs = Runs.new(9)
  failed_at = Clock.monotonic()
  expect not runs.is_due(failed_at)
  runs.end(:exited(7), failed_at)
  expect not runs.is_due(failed_at + 999ms) and runs.is_due(failed_at + 1s)
  runs.restart(failed_at + 1s)
  expect not runs.is_due(failed_at + 1h)
}

test "once restarting has stopped, neither a waiting receiver nor a running one starts again" {
  var waiting = Runs.new(9), running = Runs.new(9)
  now = Clock.monotonic()
  waiting.end(:exited(7), now)
  waiting.stop_restarting()
  running.stop_restarting()
  expect not waiting.is_due(now + 1h) and count_starts(running, [:exited(7)]) == 1
}
