// Runs the real main on a simulated machine, in simulated time. The tests here are of the checks
// before a pass and of the exit code, and scenes/ has a file for each other subject.
import tasks
import server/scenarios { HostProcess, read_file, run_command, set_disk_fault, start_command }
import ./merger { Gap }
import ./scenes/fake_receiver { play_receiver }
import ./scenes/helpers {
  payloads, reassemble, records, recovered, restarts_and_exits, saved_report, start_recovering,
  starts_of, wait_or_interrupt,
}

pub fn on_machine(scene: fn()) {
  scenarios.run(main, autostart: false, other_programs: play_receiver, scene)
}

// Stands in for the reader of the output. Before each write, it stalls for the next of these times.
shared type SlowReader { stalls: Deque<Duration> }

shared port Stalls = SlowReader { next }

fn SlowReader.next(edit self) -> Duration { @stalls.pop_front() else 0s }

data SlowStdout {}

SlowStdout is Stdout {
  forward write, flush

  fn write_unbuffered(self, data: [u8], more_ms: Int) -> Stdout.write_unbuffered {
    stall = Stalls.next()
    if stall > 0s and tasks.sleep(stall) is not :woke { return :canceled }
    Stdout.write_unbuffered(data, more_ms)
  }
}

pub fn with_slow_reader(stalls: [Duration], scene: fn()) {
  scenarios.run(
    () => {
      var reader = SlowReader { stalls: Deque() }
      for stall in stalls { reader.stalls.push_back(stall) }
      with Stalls = take reader {
        with Stdout = SlowStdout {} { main() }
      }
    },
    autostart: false,
    other_programs: play_receiver,
    scene,
  )
}

test "a wrong command line exits with 2" with scenarios {
  on_machine(() => {
    expect reassemble(each("", "--timeout 0s '1 1'")).exit_code == 2
    expect run_command("'1 1'").exit_code == 2
  })
}

test "no receiver starts unless N is a whole number from 0 up" with scenarios {
  on_machine(() => {
    result = reassemble("--restarts {each("-1", "1.5", "two", "''", "1e3")} '1 0=a | 1'")
    expect result.exit_code == 2 and result.stdout == "" and starts_of(1) == 0
  })
}

test "a report that can't be saved is found out before the pass" with scenarios {
  on_machine(() => {
    result = run_command("--report missing/report.json '1 1'")
    expect result.exit_code == 2 and result.stdout == ""
    expect result.stderr.contains("can't save the report")
  })
}

test "no receiver starts if the file for recovered packets can't be made, or is the report"
    with scenarios {
  on_machine(() => {
    path = each("no/such/folder/late.jsonl", ".", "report.json", "./report.json")
    result = reassemble("--recovered {path} '1 say=started 0=a'")
    expect result.exit_code == 2 and result.stdout == "" and records(result.stderr).size == 1
    expect result.stderr.contains("can't create the file for recovered packets")
    expect saved_report().ending == :unfinished
  })
}

test "a receiver that fails doesn't stop the others, and the exit code is 1" with scenarios {
  on_machine(() => {
    result = reassemble("'1 exit=127' '2 1 1s 2'")
    expect result.exit_code == 1 and payloads(result.stdout) == ["<1.0>", "<2.0>"]
    failed = saved_report().stations[0]
    expect failed.exit == "exit code 127" and failed.station is none
  })
}

test "a report that can't be saved after the pass says that it's unfinished" with scenarios {
  on_machine(() => {
    process = start_command("--report report.json '1 1 10s'")
    expect process.wait_for_exit(5s) is none
    set_disk_fault(:full)
    expect process.wait_for_exit(1m) == 3 and saved_report().ending == :unfinished
  })
}

test "a report that's lost after a signal exits with 3, and not by the signal" with scenarios {
  on_machine(() => {
    process = start_command("--report report.json '1 1 600s'")
    expect process.wait_for_exit(5s) is none
    set_disk_fault(:full)
    process.signal(:term)
    expect process.wait_for_exit(1m) == 3
  })
}

// Three stations with their own delays and losses. Between them they have all but packet 1. The
// third is so slow that it times out.
const three_stations = """
  '1 16382 16383:0/2 1s 0! 2 3:1/2 4' '2 16382 1s 16383:1/2 0 2 3:0/2 4' '3 9s 16382 0 0 2 4 5'
  """

const their_packets: List<Text> = [
  "<16382.0>", "<16383.0><16383.1>", "<0.0>", "<2.0>", "<3.0><3.1>", "<4.0>", "<5.0>",
]

// Whether each packet so far is whole, and later in the downlink than the one before it.
fn is_in_order_once_each(process: HostProcess) -> Bool {
  var previous = -1
  for payload in payloads(process.stdout()) {
    position = their_packets.find(payload) else return false
    if position <= previous { return false }
    previous = position
  }

  true
}

// Runs a pass of those packets, and checks its output at every step.
fn watch_pass(arguments: Str, interrupt_after: Duration) -> HostProcess {
  process = start_command("--report report.json {arguments}")
  always(() => is_in_order_once_each(process), () => wait_or_interrupt(process, interrupt_after))
  process
}

fn has_complete_report() -> Bool {
  read_file("report.json") is not none and saved_report().ending is :finished | :interrupted
}

test "in any order of the stations' steps, each packet is written once" with scenarios {
  on_machine(() => {
    process = simulate(only: [], () => watch_pass(three_stations, 1h))
    expect process.exit_code() == 0 and payloads(process.stdout()) == their_packets
    expect saved_report().gaps == [Gap { sequence: 3, counter: 1, packets: 1, reason: :missing }]
  })
}

test "whatever fails, no packet is written twice, and the report counts those that were"
    with scenarios {
  on_machine(() => {
    interrupt_after = each(500ms, 3s, 1h)
    process = simulate(() => watch_pass(three_stations, interrupt_after))
    if has_complete_report() {
      expect saved_report().packets == payloads(process.stdout()).size
    }
  })
}

test "a signal that comes together with frames drops no packet" with scenarios {
  on_machine(() => {
    process = simulate(only: [], () => watch_pass(three_stations, each(1s, 5s)))
    report = saved_report()
    expect report.ending == :interrupted and report.packets == payloads(process.stdout()).size
  })
}

// The second and third stations have timed out by the time that they send, together. Between them
// they bring packets 1 to 3, and half of 4.
fn watch_recovery(interrupt_after: Duration) -> HostProcess {
  process = start_recovering("'1 0 2:0/2 5 10s 6' '2 9s 1 2:1/2 3:0/2' '3 9s 3:1/2 1 2:1/2 4:0/2'")
  wait_or_interrupt(process, interrupt_after)

  written = payloads(process.stdout()) + payloads(read_file("late.jsonl") else "")
  expect Set.of(written).size == written.size
  process
}

test "in any order of the late stations' steps, each packet is recovered once" with scenarios {
  on_machine(() => {
    process = simulate(only: [], () => watch_recovery(1h))
    expect process.exit_code() == 0 and payloads(process.stdout()) == ["<0.0>", "<5.0>", "<6.0>"]
    expect payloads(recovered()).sorted() == ["<1.0>", "<2.0><2.1>", "<3.0><3.1>"]
    report = saved_report()
    expect report.gaps == [Gap { sequence: 4, counter: 4, packets: 1, reason: :incomplete }]
    expect report.stations.sum(station => station.recovered_fragments) == 4
  })
}

test "a signal that comes together with late frames fails no write" with scenarios {
  on_machine(() => {
    process = simulate(only: [], () => watch_recovery(9s))
    expect process.exit_code() == 143
    expect saved_report().recovered_packets == payloads(recovered()).size
  })
}

test "whatever fails, no packet is in both outputs, and the report counts the recovered lines"
    with scenarios {
  on_machine(() => {
    interrupt_after = each(9s, 1h)
    process = simulate(() => watch_recovery(interrupt_after))
    if has_complete_report() {
      expect saved_report().packets == payloads(process.stdout()).size
      expect saved_report().recovered_packets == process.stderr().count("packet recovered")

      // The simulation cuts the power after a failed sync, which loses lines that were written.
      if process.stderr().contains("can't sync recovered packets") {
        expect process.exit_code() == 3
      } else {
        expect saved_report().recovered_packets == payloads(recovered()).size
      }
    }
  })
}

// All three fail together, and so restart together. Between them they have all but packet 1. A
// simulation's delays can add up to seconds, so their timeout is long.
const failing_stations = "--timeout 1h --restarts 2"
  + " '1 16382 16383:0/2 0=L*1000^20 exit=7 | 1 16382 2 3:1/2 | 1'"
  + " '2 16382 exit=7 | 2 16383:1/2 exit=7 | 2 3:0/2 4 exit=7 | 2'"
  + " '3 exit=7 | 3 0=L*1000^20 exit=7 | 3 0 2 4 5 | 3'"

test "in any order of the receivers' failures and restarts, each packet is written once"
    with scenarios {
  on_machine(() => {
    process = simulate(only: [], () => watch_pass(failing_stations, 1h))
    expect process.exit_code() == 1 and payloads(process.stdout()) == their_packets
    expect restarts_and_exits() == [(1, "exit code 0"), (2, "exit code 7"), (2, "exit code 0")]
    expect [1, 2, 3].map(starts_of) == [2, 3, 3]
  })
}

test "a signal that comes together with restarts leaves each receiver failed or stopped"
    with scenarios {
  on_machine(() => {
    process = start_command("--report report.json --restarts 9 '1 exit=7' '2 exit=7' '3 exit=7'")
    expect process.wait_for_exit(900ms) is none and process.stderr().count("receiver ended") == 3
    simulate(only: [], () => {
      expect process.wait_for_exit(100ms + 2ms * each(0..25)) is none
      process.signal(:term)
      expect process.wait_for_exit(1m) == 143
    })

    expect saved_report().ending == :interrupted
    expect restarts_and_exits().all(((_, exit)) => exit is "exit code 7" | "stopped")
  })
}

test "whatever fails, no receiver is started too often, and no packet is written twice"
    with scenarios {
  on_machine(() => {
    interrupt_after = each(1s, 1h)
    process = simulate(() => watch_pass(failing_stations, interrupt_after))
    expect [1, 2, 3].all(station => starts_of(station) <= 3)
    if has_complete_report() {
      expect saved_report().packets == payloads(process.stdout()).size
      expect saved_report().stations.sum(station => station.restarts)
        == process.stderr().count("receiver restarted")
    }
  })
}
