// How a pass fares when it gets a signal, or its reader stalls or goes away.
import unix
import server/scenarios { read_file, start_command }
import /src/main { on_machine, with_slow_reader }
import ./helpers {
  payloads, records, recovered, restarts_and_exits, saved_report, start_recovering, starts_of,
  wait_or_interrupt,
}

type Seconds = Int where 1 <= it <= 9
type Counter = Int where 0 <= it <= 9
type Act = send(Counter) | send_damaged(Counter) | sleep(Seconds) | fail

// Each of the two stations acts at its own fraction of a second, and the timeouts and the signal
// below come at others, so that their order is certain.
fn command_for(station: Int, acts: [Act]) -> Text {
  steps = acts.first_items(12).map(act => match act {
    :send(counter) => "{counter}"
    :send_damaged(counter) => "{counter}!"
    :sleep(seconds) => "{seconds}s"
    :fail => "exit=7 | {station}"
  })

  "'{station} {station * 400}ms 0 {steps.join(" ")}'"
}

// Returns all that a pass leaves behind.
fn outcome(arguments: Str, stalls: [Duration], signal_after: Duration) -> List<Text> {
  var left = List<Text>()
  with_slow_reader(stalls, () => {
    process = start_recovering("--verbose --timeout 2200ms --restarts 12 {arguments}")
    wait_or_interrupt(process, signal_after)
    left = [process.stdout(), recovered(), read_file("report.json") else "none"]
      + records(process.stderr())
  })

  left
}

test "a signal ends the pass, with the held packets written and the report saved" with scenarios {
  on_machine(() => {
    process = start_command("--report report.json --timeout 1h '1 1 1s 3 600s' '2 1 600s'")
    expect process.wait_for_exit(10s) is none and payloads(process.stdout()) == ["<1.0>"]

    (signal, exit_code): (unix.SignalKind, Int) = each((:int, 130), (:term, 143), (:hup, 129))
    process.signal(signal)
    expect process.wait_for_exit(5s) == exit_code
    expect payloads(process.stdout()) == ["<1.0>", "<3.0>"]
    report = saved_report()
    expect report.ending == :interrupted and report.lost_packets == 1
    expect report.stations.all(station => station.exit == "stopped")
  })
}

test "a receiver that ignores the signal gets 2s" with scenarios {
  on_machine(() => {
    process = start_command("--report report.json '1 1 deaf'")
    expect process.wait_for_exit(5s) is none
    process.signal(:term)
    expect process.wait_for_exit(1900ms) is none and process.wait_for_exit(200ms) == 143
  })
}

test "a reader that goes away ends the pass with 3, and the report says so" with scenarios {
  on_machine(() => {
    process = start_command("--report report.json '1 5s 1 600s'")
    process.close_output()
    expect process.wait_for_exit(10s) == 3 and saved_report().ending == :output_lost
    expect process.stderr().contains("packets were lost")
  })
}

test "however the reader stalls, the packets, the report and the log are those of a prompt one" (
  one: List<Act>,
  two: List<Act>,
  stalls: List<Seconds>,
) with scenarios {
  arguments = "{command_for(1, one)} {command_for(2, two)}"
  signal_after = each(1h, 5200ms)
  expect outcome(arguments, stalls.map(seconds => 1s * seconds), signal_after)
    == outcome(arguments, [], signal_after)
}

test "after a signal, a stalled reader gets 60s for the write that had begun, and 60s for the rest"
    with scenarios {
  (first, second, ends_after, exit_code) =
    each((59s, 59s, 118s, 143), (1h, 0s, 60s, 3), (30s, 1h, 90s, 3))

  with_slow_reader([5s + first, second], () => {
    process = start_command("--report report.json '1 0=a 1s 1=b until_stopped 1s 2=c'")
    expect process.wait_for_exit(5s) is none
    process.signal(:term)
    expect process.wait_for_exit(2s) is none and process.stderr().contains("receiver ended")
    expect process.wait_for_exit(ends_after - 2500ms) is none
    expect process.wait_for_exit(1s) == exit_code and saved_report().packets == 3
    if exit_code == 3 {
      expect saved_report().ending == :output_lost
    } else {
      expect saved_report().ending == :interrupted and payloads(process.stdout()) == ["a", "b", "c"]
    }
  })
}

test "a signal while over 64 MiB are waiting calls off a restart that fell due" with scenarios {
  // The large packets are held until packet 1 comes, just after the first receiver has failed.
  large = List.filled_by(530, index => "{index + 2}=x*64000/16").join(" ")
  receivers = "'1 0=a 20s exit=7 | 1' '2 0=a {large} until_stopped 600=z' '3 0=a 20500ms 1=b'"
  with_slow_reader([1m], () => {
    process = start_command("--report report.json --timeout 1h --restarts 1 {receivers}")
    expect process.wait_for_exit(30s) is none
    process.signal(:term)
    expect process.wait_for_exit(1m) == 143 and saved_report().packets == 533
    expect restarts_and_exits()[0] == (0, "exit code 7") and starts_of(1) == 1
  })
}
