// The command line and the exit code.
import cli
import io
import logging
import ./pass { Pass }
import ./receivers { Receivers }

// Runs each RECEIVER, a shell command that writes one station's frames, and prints the whole
// packets in counter order.
data Options {
  receivers: Commands,
  report: cli.File,       // where to save the report of gaps and stations
  timeout: Timeout = 5s,  // how long to wait for a station that's behind and silent
  verbose: Bool,          // also log each duplicate and fill-in
}

Options is cli.Cli {
  receivers as "RECEIVER", report as "--report FILE", timeout as "--timeout DURATION"
}

type Commands = List<Text> where it.size > 0
type Timeout = Duration where it > 0s, "must be more than 0s"

fn run(options: Options) -> u8 {
  var pass = Pass.new(options.receivers, options.timeout)
  report_path = options.report.path()

  // A pass can't be repeated, so find out now if its report can't be saved.
  pass.report(:unfinished).save(report_path) catch e {
    return io.report(2, "can't save the report: {e}")
  }

  var receivers = Receivers.start(options.receivers)
  receivers.merge(edit pass) catch e { return io.report(3, "packets were lost: {e}") }
  pass.report(:finished).save(report_path) catch e {
    return io.report(3, "can't save the report: {e}")
  }

  if pass.has_failed_receiver { 1 } else { 0 }
}

fn main() -> u8 {
  options = cli.read<Options>("reassemble") catch e { return cli.report(e) }
  level: logging.Level = if options.verbose { :debug } else { :info }
  with Log = logging.JsonLogger.new(min_level: level) { run(options) }
}
