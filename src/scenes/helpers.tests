// Runs the command on the simulated machine, and reads what it leaves behind.
import codec
import json
import server/scenarios { CommandResult, HostProcess, read_file, run_command, start_command }
import /src/report { Report }
import /src/samples { payload_in, sequence_in }

pub fn reassemble(arguments: Str) -> CommandResult {
  run_command("--report report.json {arguments}")
}

// Runs a pass that has to exit with 0, and returns its packets as in "0=a 100=b", by sequence.
pub fn packets_from(receivers: Str) -> Text {
  result = reassemble("--timeout 1h {receivers}")
  expect result.exit_code == 0
  result.stdout.lines().map(line => "{sequence_in(line)}={payload_in(line)}").join(" ")
}

pub fn start_recovering(arguments: Str) -> HostProcess {
  start_command("--report report.json --recovered late.jsonl {arguments}")
}

pub fn wait_or_interrupt(process: HostProcess, interrupt_after: Duration) {
  if process.wait_for_exit(interrupt_after) is none { process.signal(:term) }
  expect process.wait_for_exit(1h) is not none
}

// Returns the payloads in the output's complete lines.
pub fn payloads(output: Str) -> List<Text> {
  (complete, some(_)) = output.cut_last('\n') else return []
  complete.lines().map(payload_in)
}

pub fn lines_of(packets: [(Int, Int, Str)]) -> Text {
  packets
    .map(((sequence, counter, payload)) => {
      "\{\"sequence\":{sequence},\"counter\":{counter},\"payload\":\"{codec.hex(payload)}\"}\n"
    })
    .join("")
}

// Returns each log record from its level on, since the time comes before that.
pub fn records(stderr: Str) -> List<Text> {
  stderr.lines().map(line => copy (line.cut(',').1 else panic("not a record: {line}")))
}

pub fn saved_report() -> Report {
  json.decode<Report>(read_file("report.json") else panic("there's no report"))
}

pub fn restarts_and_exits() -> List<(Int, Text)> {
  saved_report().stations.map(station => (station.restarts, station.exit else "none"))
}

pub fn recovered() -> Text { read_file("late.jsonl") else panic("there's no late.jsonl") }

// Starts are only counted for a receiver whose command has several runs.
pub fn starts_of(station: Int) -> Int { (read_file("starts-{station}") else "").size }
