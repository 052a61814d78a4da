// The command line and the exit code.
import cli
import io
import logging
import sockets
import tasks
import ./pass { Pass }
import ./receivers { Receivers }
import ./recovered_file { RecoveredFile }
import ./report { Ending, Report }
import ./runs { Restarts }

// Runs each RECEIVER, a shell command that writes one station's frames, and prints the whole
// packets in counter order.
data Options {
  receivers: Commands,
  report: cli.File,        // where to save the report of gaps and stations
  recovered: cli.File?,    // where to write packets that become whole too late
  timeout: Timeout = 5s,   // how long to wait for a station that's behind and silent
  restarts: Restarts = 0,  // how often to start each receiver again if it fails
  verbose: Bool,           // also log each duplicate and fill-in
}

Options is cli.Cli {
  receivers as "RECEIVER",
  report as "--report FILE",
  recovered as "--recovered FILE",
  timeout as "--timeout DURATION",
  restarts as "--restarts N"
}

type Commands = List<Text> where it.size > 0
type Timeout = Duration where it > 0s, "must be more than 0s"

// After a signal, how long until the program is killed. This has to outlast output.stet's grace
// period twice over: for a write that had begun, and then for the last write. The receivers' grace
// period runs alongside the first.
const shutdown_time = 3m

fn save(contents: Report, path: Path) -> Bool {
  tasks.uncanceled(forever, () => contents.save(path)) catch e {
    logging.error("can't save the report", [("cause", "{e}")])
    return false
  }

  true
}

// The report has to exist by now, so that it's known by any of its names.
fn create_recovered(path: Path, report_path: Path) -> RecoveredFile? {
  cause: LogLine = {
    is_report = tasks.uncanceled(forever, () => io.is_same_file(path, report_path))
    if not is_report { return RecoveredFile.create(path) }
    "it's the report"
  } catch e {
    "{e}"
  }

  logging.error("can't create the file for recovered packets", [("cause", cause)])
  none
}

// Whether standard output is a regular file, which this path leads to. A failure to look counts as
// no, since a bad path fails again when it's written, and a pass doesn't need /dev/stdout.
fn is_output_file(path: Path) -> Bool {
  tasks.uncanceled(forever, () => {
    io.stat("/dev/stdout")?.kind == :file and io.is_same_file("/dev/stdout", path)
  }) catch _ {
    false
  }
}

// Says which of the program's own files standard output is, if any.
fn output_clash(options: Options) -> LogLine? {
  if is_output_file(options.report.path()) { return "it's the report" }
  if options.recovered is some(file) and is_output_file(file.path()) {
    return "it's the file for recovered packets"
  }

  none
}

// A pass can't be repeated, so this finds out beforehand if its files can't be written. It then
// logs why, and returns none.
fn prepare(options: Options) -> Pass? {
  if output_clash(options) is some(cause) {
    logging.error("can't use standard output", [("cause", cause)])
    return none
  }

  var pass = Pass.new(options.receivers, options.timeout, options.restarts)
  report_path = options.report.path()
  if not save(pass.report(:unfinished), report_path) { return none }
  if options.recovered is some(file) {
    pass.recover_into(try create_recovered(file.path(), report_path))
  }

  pass
}

fn exit_code_after(pass: Pass, ending: Ending, is_report_saved: Bool) -> u8 {
  if not is_report_saved or ending is :output_lost or pass.has_failed_to_recover() { return 3 }
  if pass.is_suspect() { return 4 }
  if pass.has_failed_receiver() { 1 } else { 0 }
}

fn run(options: Options) -> u8 {
  claim never uses Stdout except [Receivers.run]

  var pass = prepare(options) else return 2
  var receivers = Receivers.start(options.receivers)
  ending = receivers.run(edit pass)
  pass.sync_recovered()
  is_report_saved = save(pass.report(ending), options.report.path())
  exit_code_after(pass, ending, is_report_saved)
}

fn main() -> u8 {
  options = cli.read<Options>("reassemble") catch e { return cli.report(e) }
  level: logging.Level = if options.verbose { :debug } else { :info }
  with Log = logging.JsonLogger.new(min_level: level) {
    (exit_code, received) =
      sockets.until_signal([:int, :term, :hup], shutdown_time, () => run(options))

    // Shells expect a program to end by the signal that it received, but a loss matters more.
    if received is some(signal) and exit_code != 3 { Signals.exit_with_signal(signal) }
    exit_code
  }
}
