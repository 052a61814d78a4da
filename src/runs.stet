// The record of a receiver's runs, which decides whether it's started again, and when. It uses no
// ports, so its rules can be proved.
import exec

const restart_delay = 1s

pub type Restarts = Int where it >= 0, "must be 0 or more"

// The state of the latest run.
type State = running | waiting(exec.ExitStatus, until: MonotonicTime) | over(exec.ExitStatus)

// The runs of one receiver, from its first start.
pub type Runs {
  state: State = :running,
  max_restarts: Restarts,
  pub readonly restarts: Int = 0,
  // Only proofs keep these: the option's N, and how each run ended.
  allowed: ProofOnly<Int>,
  endings: ProofOnly<List<exec.ExitStatus>> = proof_only([]),
}
  // There are at most N + 1 runs, and each but the latest has ended.
  claim 0 <= @restarts <= @max_restarts <= @allowed
  claim @endings.size == @restarts + if @state is :running { 0 } else { 1 }
  claim if @exit() is some(status) { @endings.last() == status }
  claim every method {
    @allowed == old @allowed and @max_restarts <= old @max_restarts
  }

  // No run follows one that exited with 0.
  claim every run in 0..@restarts { @endings[run] != :exited(0) }
  claim if @state is :waiting(_, _) {
    @restarts < @max_restarts and @endings[@restarts] != :exited(0)
  }

fn is_failure(status: exec.ExitStatus) -> Bool {
  status is not :exited(0) | :canceled  // It's canceled if we stopped it.
}

pub fn Runs.new(max_restarts: Restarts) -> Runs {
  claim result.allowed == max_restarts and result.max_restarts == max_restarts
  claim result.state is :running and result.restarts == 0

  Runs { max_restarts, allowed: proof_only(max_restarts) }
}

// How the latest run ended, unless it's still going.
pub fn Runs.exit(self) -> exec.ExitStatus? {
  match @state {
    :running => none
    :waiting(status, _) | :over(status) => status
  }
}

pub fn Runs.has_failed(self) -> Bool { @exit() is some(status) and is_failure(status) }

// When the next run is to start, if the receiver is waiting for one.
pub fn Runs.due(self) -> MonotonicTime? {
  if @state is :waiting(_, until) { until } else { none }
}

pub fn Runs.end(edit self, status: exec.ExitStatus, now: MonotonicTime) {
  require @state is :running
  claim @endings == old @endings + [status] and @max_restarts == old @max_restarts

  // A failure with restarts left is always followed by one, which is due from a second later.
  spec is_owed = status != :exited(0) and status != :canceled and old (@restarts < @max_restarts)
  claim every later: MonotonicTime { @is_due(later) == (is_owed and later >= now + 1s) }

  @endings = proof_only(@endings + [status])
  may_restart = is_failure(status) and @restarts < @max_restarts
  @state = if may_restart { :waiting(status, now + restart_delay) } else { :over(status) }
}

pub fn Runs.is_due(self, now: MonotonicTime) -> Bool { @due() is some(due) and due <= now }

pub fn Runs.restart(edit self, now: MonotonicTime) {
  proved require @is_due(now)
  claim @restarts == old @restarts + 1 and @endings == old @endings
  claim @max_restarts == old @max_restarts

  @state = :running
  @restarts += 1
}

// Calls off a restart that's due, and allows no other.
pub fn Runs.stop_restarting(edit self) {
  claim @restarts == old @restarts and @max_restarts == @restarts

  @max_restarts = @restarts
  if @state is :waiting(status, _) { @state = :over(status) }
}
