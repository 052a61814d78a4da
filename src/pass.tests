// Ends one of two receivers with this status, and the other well.
fn after_ending(status: exec.ExitStatus) -> (Bool, Text?) {
  var pass = Pass.new(["one", "two"], 5s)
  pass.end_receiver(0, status, 0s)
  pass.end_receiver(1, :exited(0), 0s)
  (pass.has_failed_receiver(), pass.report(:finished).stations[0].exit)
}

test "a receiver has failed unless it exits with 0 or is stopped" {
  expect after_ending(:exited(0)) == (false, "exit code 0")
  expect after_ending(:canceled) == (false, "stopped")
  expect after_ending(:exited(1)) == (true, "exit code 1")
  expect after_ending(:killed(9)) == (true, "killed by signal 9")
  expect after_ending(:needs_terminal) == (true, "needed the terminal")
  expect after_ending(:not_runnable) == (true, "couldn't start")
  expect after_ending(:failed(:busy)).0
}
