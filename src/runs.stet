// Decides whether a receiver is started again, and when. It uses no ports, so its rules can be
// proved.
import exec

const restart_delay = 1s

pub type Restarts = Int where it >= 0, "must be 0 or more"

type State = running | waiting(until: MonotonicTime) | over

// The runs of one receiver, from its first start.
pub type Runs { state: State = :running, max_restarts: Restarts, restarts: Int = 0 }

pub fn has_failed(status: exec.ExitStatus) -> Bool {
  status is not :exited(0) | :canceled  // It's canceled if we stopped it.
}

pub fn Runs.new(max_restarts: Restarts) -> Runs { Runs { max_restarts } }

// When the next run is to start, if the receiver is waiting for one.
pub fn Runs.due(self) -> MonotonicTime? {
  if @state is :waiting(until) { until } else { none }
}

pub fn Runs.end(edit self, status: exec.ExitStatus, now: MonotonicTime) {
  require @state is :running

  may_restart = has_failed(status) and @restarts < @max_restarts
  @state = if may_restart { :waiting(now + restart_delay) } else { :over }
}

pub fn Runs.is_due(self, now: MonotonicTime) -> Bool { @due() is some(due) and due <= now }

pub fn Runs.restart(edit self, now: MonotonicTime) {
  require @is_due(now)

  @state = :running
  @restarts += 1
}

// Calls off a restart that's due, and allows no other.
pub fn Runs.stop_restarting(edit self) {
  @max_restarts = @restarts
  if @state is :waiting(_) { @state = :over }
}
