// Passes in which the simulation varies the order of events, or makes calls fail.
import server/scenarios { HostProcess, read_file, start_command }
import /src/main { on_machine }
import /src/merger { Gap }
import ./helpers {
  payloads, recovered, restarts_and_exits, saved_report, start_recovering, starts_of,
  wait_or_interrupt,
}

const their_packets: List<Text> = [
  "<16382.0>", "<16383.0><16383.1>", "<0.0>", "<2.0>", "<3.0><3.1>", "<4.0>", "<5.0>",
]

// Three stations with their own delays and losses. Between them they have all but packet 1. The
// third is so slow that it times out.
const three_stations = """
  '1 16382 16383:0/2 1s 0! 2 3:1/2 4' '2 16382 1s 16383:1/2 0 2 3:0/2 4' '3 9s 16382 0 0 2 4 5'
  """

// All three fail together, and so restart together. Between them they have all but packet 1. A
// simulation's delays can add up to seconds, so their timeout is long.
const failing_stations = "--timeout 1h --restarts 2"
  + " '1 16382 16383:0/2 0=L*1000^20 exit=7 | 1 16382 2 3:1/2 | 1'"
  + " '2 16382 exit=7 | 2 16383:1/2 exit=7 | 2 3:0/2 4 exit=7 | 2'"
  + " '3 exit=7 | 3 0=L*1000^20 exit=7 | 3 0 2 4 5 | 3'"

// Whether each packet so far is whole, and later in the downlink than the one before it.
fn is_in_order_once_each(process: HostProcess) -> Bool {
  var previous = -1
  for payload in payloads(process.stdout()) {
    position = their_packets.find(payload) else return false
    if position <= previous { return false }
    previous = position
  }

  true
}

// Runs a pass of those packets, and checks its output at every step.
fn watch_pass(arguments: Str, interrupt_after: Duration) -> HostProcess {
  process = start_command("--report report.json {arguments}")
  always(() => is_in_order_once_each(process), () => wait_or_interrupt(process, interrupt_after))
  process
}

// The second and third stations have timed out by the time that they send, together. Between them
// they bring packets 1 to 3, and half of 4.
fn watch_recovery(interrupt_after: Duration) -> HostProcess {
  process = start_recovering("'1 0 2:0/2 5 10s 6' '2 9s 1 2:1/2 3:0/2' '3 9s 3:1/2 1 2:1/2 4:0/2'")
  wait_or_interrupt(process, interrupt_after)

  written = payloads(process.stdout()) + payloads(read_file("late.jsonl") else "")
  expect Set.of(written).size == written.size
  process
}

fn has_complete_report() -> Bool {
  read_file("report.json") is not none and saved_report().ending is :finished | :interrupted
}

test "in any order of the stations' steps, each packet is written once" with scenarios {
  on_machine(() => {
    process = simulate(only: [], () => watch_pass(three_stations, 1h))
    expect process.exit_code() == 0 and payloads(process.stdout()) == their_packets
    expect saved_report().gaps == [Gap { sequence: 3, counter: 1, packets: 1, reason: :missing }]
  })
}

test "a signal that comes together with frames drops no packet" with scenarios {
  on_machine(() => {
    process = simulate(only: [], () => watch_pass(three_stations, each(1s, 5s)))
    report = saved_report()
    expect report.ending == :interrupted and report.packets == payloads(process.stdout()).size
  })
}

test "whatever fails, no packet is written twice, and the report counts those that were"
    with scenarios {
  on_machine(() => {
    interrupt_after = each(500ms, 3s, 1h)
    process = simulate(() => watch_pass(three_stations, interrupt_after))
    if has_complete_report() {
      expect saved_report().packets == payloads(process.stdout()).size
    }
  })
}

test "in any order of the late stations' steps, each packet is recovered once" with scenarios {
  on_machine(() => {
    process = simulate(only: [], () => watch_recovery(1h))
    expect process.exit_code() == 0 and payloads(process.stdout()) == ["<0.0>", "<5.0>", "<6.0>"]
    expect payloads(recovered()).sorted() == ["<1.0>", "<2.0><2.1>", "<3.0><3.1>"]
    report = saved_report()
    expect report.gaps == [Gap { sequence: 4, counter: 4, packets: 1, reason: :incomplete }]
    expect report.stations.sum(station => station.recovered_fragments) == 4
  })
}

test "a signal that comes together with late frames fails no write" with scenarios {
  on_machine(() => {
    process = simulate(only: [], () => watch_recovery(9s))
    expect process.exit_code() == 143
    expect saved_report().recovered_packets == payloads(recovered()).size
  })
}

test "whatever fails, no packet is in both outputs, and the report counts the recovered lines"
    with scenarios {
  on_machine(() => {
    interrupt_after = each(9s, 1h)
    process = simulate(() => watch_recovery(interrupt_after))
    if has_complete_report() {
      expect saved_report().packets == payloads(process.stdout()).size
      expect saved_report().recovered_packets == process.stderr().count("packet recovered")

      // The simulation cuts the power after a failed sync, which loses lines that were written.
      if process.stderr().contains("can't sync recovered packets") {
        expect process.exit_code() == 3
      } else {
        expect saved_report().recovered_packets == payloads(recovered()).size
      }
    }
  })
}

test "in any order of the receivers' failures and restarts, each packet is written once"
    with scenarios {
  on_machine(() => {
    process = simulate(only: [], () => watch_pass(failing_stations, 1h))
    expect process.exit_code() == 1 and payloads(process.stdout()) == their_packets
    expect restarts_and_exits() == [(1, "exit code 0"), (2, "exit code 7"), (2, "exit code 0")]
    expect [1, 2, 3].map(starts_of) == [2, 3, 3]
  })
}

test "a signal that comes together with restarts leaves each receiver failed or stopped"
    with scenarios {
  on_machine(() => {
    process = start_command("--report report.json --restarts 9 '1 exit=7' '2 exit=7' '3 exit=7'")
    expect process.wait_for_exit(900ms) is none and process.stderr().count("receiver ended") == 3
    simulate(only: [], () => {
      expect process.wait_for_exit(100ms + 2ms * each(0..25)) is none
      process.signal(:term)
      expect process.wait_for_exit(1m) == 143
    })

    expect saved_report().ending == :interrupted
    expect restarts_and_exits().all(((_, exit)) => exit is "exit code 7" | "stopped")
  })
}

test "whatever fails, no receiver is started too often, and no packet is written twice"
    with scenarios {
  on_machine(() => {
    interrupt_after = each(1s, 1h)
    process = simulate(() => watch_pass(failing_stations, interrupt_after))
    expect [1, 2, 3].all(station => starts_of(station) <= 3)
    if has_complete_report() {
      expect saved_report().packets == payloads(process.stdout()).size
      expect saved_report().stations.sum(station => station.restarts)
        == process.stderr().count("receiver restarted")
    }
  })
}
