// The report that the team reads after the pass.
import exec
import io
import json { Json }
import ./merger { Arrival, Gap }

pub data Report is Json {
  ending: Ending,
  suspect: Bool,
  packets: Int,
  recovered_packets: Int,
  lost_packets: Int,
  gaps: List<Gap>,
  stations: List<StationReport>,
}

pub type Ending = unfinished | finished | interrupted | output_lost

// The JSON leaves out `station` and `exit` when there's none.
pub data StationReport is Json {
  receiver: Text,
  station: u16? = none,
  exit: Text? = none,
  timeouts: Int = 0,
  restarts: Int = 0,
  recovered_fragments: Int = 0,
  frames: FrameCounts = FrameCounts {},
}

// Each frame is in `total`, and in one of the counts from `corrupt` on.
pub data FrameCounts {
  total: Int = 0,
  late: Int = 0,
  corrupt: Int = 0,
  first: Int = 0,
  fill_in: Int = 0,
  duplicate: Int = 0,
  late_copy: Int = 0,
  too_late: Int = 0,
  conflict: Int = 0,
}

pub fn FrameCounts.add_good(edit self, arrival: Arrival) {
  @total += 1
  if arrival.is_late { @late += 1 }
  match arrival {
    :first => @first += 1
    :fill_in => @fill_in += 1
    :duplicate => @duplicate += 1
    :late_copy => @late_copy += 1
    :too_late => @too_late += 1
    :conflict => @conflict += 1
  }
}

pub fn FrameCounts.add_corrupt(edit self) {
  @total += 1
  @corrupt += 1
}

pub fn describe_exit(status: exec.ExitStatus) -> Text {
  match status {
    :exited(code) => "exit code {code}"
    :killed(signal) => "killed by signal {signal}"
    :canceled | :timed_out | :too_large => "stopped"
    :needs_terminal => "needed the terminal"
    :not_runnable => "couldn't start"
    :failed(e) => "couldn't start: {e}"
  }
}

pub fn Report.save(self, path: Path) { io.save(path, json.pretty(json.encode(self)) + "\n") }
