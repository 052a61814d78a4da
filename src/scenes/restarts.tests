// Passes with `--restarts`. Replays are in packets.tests.
import json
import time
import server/scenarios { start_command }
import /src/main { on_machine }
import /src/report { FrameCounts, StationReport }
import ./helpers {
  lines_of, payloads, reassemble, records, recovered, restarts_and_exits, saved_report, starts_of,
}

fn time_of(record: Str) -> Moment {
  text = json.parse(record).at("time").text() catch e { panic("bad record: {e}") }
  time.parse(text) else panic("not a time: {text}")
}

test "a failed receiver is started again, until it exits with 0" with scenarios {
  on_machine(() => {
    result = reassemble("--restarts 3 '1 16382=a 16383=b exit=7 | 1 0=c 1=d | 1 2=z'")
    expect result.stdout == lines_of([(0, 16382, "a"), (1, 16383, "b"), (2, 0, "c"), (3, 1, "d")])
    expect result.exit_code == 0 and restarts_and_exits() == [(1, "exit code 0")]
  })
}

test "a receiver is restarted at most N times, and its counts add up" with scenarios {
  on_machine(() => {
    runs = "1 0=a exit=7 | 1 1=b 0=L*1000^20 exit=8 | 1 2=c exit=9 | 1 3=z"
    result = reassemble("--restarts 2 '{runs}'")
    expect result.exit_code == 1 and payloads(result.stdout) == ["a", "b", "c"]
    expect starts_of(1) == 3

    report = saved_report()
    expect (report.ending, report.packets, report.gaps) == (:finished, 3, [])
    expect report.stations == [
      StationReport {
        receiver: runs,
        station: 1,
        exit: "exit code 9",
        restarts: 2,
        frames: FrameCounts { total: 4, first: 3, corrupt: 1 },
      },
    ]
    expect records(result.stderr) == [
      `"level":"error","msg":"receiver ended","exit":"exit code 7","receiver":1,"station":1}`,
      `"level":"warn","msg":"receiver restarted","receiver":1,"station":1,"restart":1}`,
      `"level":"warn","msg":"corrupt frame","damage":"cut_short","receiver":1,"station":1}`,
      `"level":"error","msg":"receiver ended","exit":"exit code 8","receiver":1,"station":1}`,
      `"level":"warn","msg":"receiver restarted","receiver":1,"station":1,"restart":2}`,
      `"level":"error","msg":"receiver ended","exit":"exit code 9","receiver":1,"station":1}`,
    ]
  })
}

test "each restart comes a second after its own failure" with scenarios {
  on_machine(() => {
    result = reassemble("--restarts 2 '1 2s exit=7' '2 exit=7'")
    receiver = each(1, 2)
    times =
      result.stderr.lines().filter(line => line.contains("\"receiver\":{receiver}")).map(time_of)
    expect times.size == 5  // Three failures, with the restarts between them.

    // A restart is logged once the process has started, which takes a few ms even here.
    expect [1, 3].all(at => 1s <= times[at] - times[at - 1] < 1010ms)
  })
}

test "by default, a failed receiver isn't started again" with scenarios {
  on_machine(() => {
    result = reassemble("{each("", "--restarts 0")} '1 0=a exit=7 | 1 1=z'")
    expect result.exit_code == 1 and payloads(result.stdout) == ["a"]
    expect restarts_and_exits() == [(0, "exit code 7")] and starts_of(1) == 1
  })
}

test "each receiver has its own N restarts" with scenarios {
  on_machine(() => {
    result = reassemble("--restarts 1 '1 0=a exit=7 | 1 1=b' '2 0=a 3s exit=7 | 2 2=c'")
    expect result.exit_code == 0 and payloads(result.stdout) == ["a", "b", "c"]
    expect restarts_and_exits() == [(1, "exit code 0"), (1, "exit code 0")]
  })
}

test "a restarted receiver keeps its station id" with scenarios {
  on_machine(() => {
    result = reassemble("--restarts 2 '1 0=a exit=7 | 9 1=z exit=7 | 1 5=f'")
    expect result.exit_code == 0 and result.stdout == lines_of([(0, 0, "a"), (5, 5, "f")])
    expect saved_report().stations.map(each => (each.station, each.frames.corrupt)) == [(1, 1)]
  })
}

test "a hole stays open for a station that's waiting to restart, until its last run ends"
    with scenarios {
  on_machine(() => {
    (second_run, expected) = each(("1=b", "a b c"), ("exit=7", "a c"))
    receivers = "'1 0=a exit=7 | 1 {second_run}' '2 0=a 2=c 600s'"
    process = start_command("--report report.json --restarts 1 {receivers}")
    expect process.wait_for_exit(900ms) is none and payloads(process.stdout()) == ["a"]
    expect process.wait_for_exit(300ms) is none and payloads(process.stdout()).join(" ") == expected
  })
}

test "a receiver that keeps failing times out once, and the others' packets go on" with scenarios {
  on_machine(() => {
    process = start_command("--report report.json --restarts 20 '1 exit=7' '2 0=a 2=c 6s 3=d'")
    expect process.wait_for_exit(4900ms) is none and process.stdout() == ""
    expect process.wait_for_exit(200ms) is none and payloads(process.stdout()) == ["a", "c"]
    expect process.wait_for_exit(1s) is none and payloads(process.stdout()) == ["a", "c", "d"]
    expect process.wait_for_exit(1m) == 1
    expect saved_report().stations.map(each => (each.timeouts, each.restarts)) == [(1, 20), (0, 0)]
  })
}

test "a station that timed out before its restart brings packets to recover" with scenarios {
  on_machine(() => {
    receivers = "'1 0=a exit=7 | 1 1=b 3=d' '2 0=a 2=c'"
    result = reassemble("--restarts 1 --timeout 300ms --recovered late.jsonl {receivers}")
    expect result.exit_code == 0 and payloads(result.stdout) == ["a", "c", "d"]
    expect payloads(recovered()) == ["b"]
  })
}

test "a signal calls off a restart, and writes the packets that were held for it" with scenarios {
  on_machine(() => {
    // A deaf receiver is still being stopped when the restart is due.
    receivers = "'1 0=a exit=7 | 1' '2 0=a 2=c {each("", "deaf")}'"
    process = start_command("--report report.json --restarts 5 {receivers}")
    expect process.wait_for_exit(500ms) is none and payloads(process.stdout()) == ["a"]
    process.signal(:term)
    expect process.wait_for_exit(1m) == 143 and payloads(process.stdout()) == ["a", "c"]
    expect saved_report().ending == :interrupted and saved_report().lost_packets == 1
    expect restarts_and_exits()[0] == (0, "exit code 7") and starts_of(1) == 1
  })
}

test "a receiver that a signal stops isn't started again, though it exits with 7" with scenarios {
  on_machine(() => {
    receivers = "'1 exit=7 | 1 until_stopped exit=7 | 1' '2 deaf'"
    process = start_command("--report report.json --restarts 5 {receivers}")
    expect process.wait_for_exit(5s) is none
    process.signal(:term)
    expect process.wait_for_exit(1m) == 143 and starts_of(1) == 2
    expect restarts_and_exits() == [(1, "stopped"), (0, "stopped")]
  })
}

test "once the output is lost, nothing is started again" with scenarios {
  on_machine(() => {
    // When packet 0 is written, the first is waiting, and the second is in its second run.
    receivers = "'1 0=a 2s exit=7 | 1' '2 exit=7 | 2 0=a deaf' '3 exit=7 | 3 exit=7 | 3 0=a'"
    process = start_command("--report report.json --restarts 5 {receivers}")
    process.close_output()
    expect process.wait_for_exit(1m) == 3 and saved_report().ending == :output_lost
    expect restarts_and_exits()[..2] == [(0, "exit code 7"), (1, "none")] and starts_of(1) == 1
  })
}
