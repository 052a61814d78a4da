// The report and the log, and when they call a pass suspect.
import json
import server/scenarios { read_file, set_disk_fault, start_command }
import /src/main { on_machine }
import /src/merger { Gap }
import /src/report { FrameCounts, StationReport }
import ./helpers { lines_of, payloads, reassemble, records, restarts_and_exits, saved_report }

// Reads the report's `suspect` from its text, as the team's tools would.
fn says_suspect() -> Bool {
  text = read_file("report.json") else panic("there's no report")
  json.parse(text).at("suspect").bool() catch e { panic("bad report: {e}") }
}

// Nobody is in view for over half a lap, so the last packet's fragments are dropped as conflicts.
fn muddled(conflicts: Int) -> Text {
  "1 0=a*{conflicts}/{conflicts} 8000=b 16384=c*{conflicts}/{conflicts}"
}

type Share = Int where 1 <= it <= 49
type Close = well | receiver_fails | signal | output_lost | report_lost

table exit_code_for(close: Close, is_suspect: Bool) -> Int {
  :output_lost or :report_lost | _     => 3
  :signal                      | _     => 143
  _                            | true  => 4
  :receiver_fails              | false => 1
  :well                        | false => 0
}

test "the report has the gaps, and what became of each station's frames" with scenarios {
  on_machine(() => {
    fast = "7 16383 0! 3 4:0/2 5"
    slow = "9 1s 16383 2s 0 3 1 4:1/3 5"
    expect reassemble("'{fast}' '{slow}'").exit_code == 0

    report = saved_report()
    expect report.ending == :finished and report.packets == 4 and report.lost_packets == 3
    expect report.gaps == [
      Gap { sequence: 2, counter: 1, packets: 2, reason: :missing },
      Gap { sequence: 5, counter: 4, packets: 1, reason: :disputed },
    ]
    expect report.stations == [
      StationReport {
        receiver: fast,
        station: 7,
        exit: "exit code 0",
        frames: FrameCounts { total: 5, first: 4, corrupt: 1 },
      },
      StationReport {
        receiver: slow,
        station: 9,
        exit: "exit code 0",
        frames: FrameCounts {
          total: 6,
          late: 4,
          fill_in: 1,
          late_copy: 2,
          too_late: 1,
          conflict: 1,
          duplicate: 1,
        },
      },
    ]
  })
}

// Returns which of `station` and `exit` the report's text has for this receiver.
fn optional_keys(index: Int) -> List<Text> {
  tree = json.parse(read_file("report.json") else "") catch e { panic("bad report: {e}") }
  keys: List<Text> = ["station", "exit"]
  keys.filter(key => tree.at("stations").item(index).get(key) is not none)
}

test "the report leaves out a station id or an exit that there isn't" with scenarios {
  on_machine(() => {
    one = "1 0=a 1:0/2=b 1:0/3=x 1:1/2=c 2:0/2=d 3=e 2s"
    process = start_command("--report report.json '{one}' '2 say=no_lock exit=3'")
    expect process.wait_for_exit(1s) is none
    expect saved_report().ending == :unfinished and optional_keys(0) == []

    expect process.wait_for_exit(1m) == 1 and process.stderr().contains("no_lock")
    expect process.stdout() == lines_of([(0, 0, "a"), (3, 3, "e")])
    expect optional_keys(0) == ["station", "exit"] and optional_keys(1) == ["exit"]
    expect restarts_and_exits() == [(0, "exit code 0"), (0, "exit code 3")]

    report = saved_report()
    expect (report.ending, report.packets, report.lost_packets) == (:finished, 2, 2)
    expect report.gaps == [
      Gap { sequence: 1, counter: 1, packets: 1, reason: :disputed },
      Gap { sequence: 2, counter: 2, packets: 1, reason: :incomplete },
    ]
    expect report.stations[0].station == 1
    expect report.stations[0].frames == FrameCounts { total: 6, first: 5, conflict: 1 }
  })
}

test "a frame that differs from a written packet is a conflict, and not a copy" with scenarios {
  on_machine(() => {
    result = reassemble("'1 1 2' '2 1 1s 2:0/2'")
    expect payloads(result.stdout) == ["<1.0>", "<2.0>"]
    expect saved_report().stations[1].frames.conflict == 1
    expect result.stderr.contains("conflicting frame")
  })
}

test "each event is logged as a record, with its station" with scenarios {
  on_machine(() => {
    result = reassemble("--verbose '7 1 2s 2! 3 20s' '9 1s 1 10s 2 1s say=bye exit=4'")
    expect records(result.stderr) == [
      `"level":"debug","msg":"duplicate frame","receiver":2,"station":9,"counter":1,"fragment":0}`,
      `"level":"warn","msg":"corrupt frame","damage":"bad_check","receiver":1,"station":7}`,
      `"level":"warn","msg":"station timed out","receiver":2,"station":9}`,
      `"level":"warn","msg":"gap","reason":"missing","sequence":1,"counter":2,"packets":1}`,
      `"level":"warn","msg":"frame too late","receiver":2,"station":9,"counter":2,"fragment":0}`,
      `"level":"info","msg":"receiver said","text":"bye","receiver":2,"station":9}`,
      `"level":"error","msg":"receiver ended","exit":"exit code 4","receiver":2,"station":9}`,
      `"level":"info","msg":"receiver ended","exit":"exit code 0","receiver":1,"station":7}`,
    ]
  })
}

test "conflicts are always logged, and copies and fill-ins only with --verbose" with scenarios {
  on_machine(() => {
    receivers = "'7 1 3 4:0/2' '9 1s 1 2 4:0/2 4:1/3'"
    frame_records: List<Text> = [
      `"level":"debug","msg":"duplicate frame","receiver":2,"station":9,"counter":1,"fragment":0}`,
      `"level":"debug","msg":"fill-in","receiver":2,"station":9,"counter":2,"fragment":0}`,
      `"level":"debug","msg":"duplicate frame","receiver":2,"station":9,"counter":4,"fragment":0}`,
      `"level":"warn","msg":"conflicting frame","receiver":2,"station":9,"counter":4,"fragment":1}`,
    ]
    (flag, expected) = each(("--verbose", frame_records[..]), ("", frame_records[3..]))
    logged = records(reassemble("{flag} {receivers}").stderr)
    expect logged.filter(record => record.contains("fragment")) == expected
    expect logged.any(record => record.contains("duplicate")) == (flag == "--verbose")
  })
}

test "a pass with 100 conflicts is suspect and exits with 4, and one with 99 isn't" with scenarios {
  on_machine(() => {
    (conflicts, exit_code, is_suspect) = each((100, 4, true), (99, 0, false))
    result = reassemble("--timeout 1h '{muddled(conflicts)}'")
    expect result.exit_code == exit_code and payloads(result.stdout) == ["a".repeat(conflicts), "b"]
    expect result.stderr.contains("pass is suspect") == is_suspect and says_suspect() == is_suspect
  })
}

test "a pass is suspect from its 100th conflict, whoever sends them and however it ends" (
  one: Share,
  two: Share,
  is_against_held_packet: Bool,
) with scenarios {
  total = each(99, 100, 101, 200)
  close = each(Close.all)

  // Packet 1 is written and packet 3 is held. Frames that are copies, too late or corrupt don't
  // count. The output is closed, or the signal sent, between the conflicts and packet 4.
  target = if is_against_held_packet { 3 } else { 1 }
  others = "1=a*100/100 1s 0=z*100/100 2!"
  last_step = if close is :receiver_fails { "exit=9" } else { "" }
  receivers = [
    "'1 {others} 3=c 1s {target}=x*{one}/{one} 10s 4=d {last_step}'",
    "'2 {others} 1s {target}=x*{two}/{two} 10s'",
    "'3 {others} 1s {target}=x*{total - one - two}/{total - one - two} 10s'",
  ]

  on_machine(() => {
    process = start_command("--report report.json --timeout 1h {receivers.join(" ")}")
    expect process.wait_for_exit(5s) is none and not says_suspect()

    // It's logged once, right after the 100th conflict.
    conflict = `"level":"warn","msg":"conflicting frame"`
    suspect = `"level":"error","msg":"pass is suspect"}`
    logged = records(process.stderr()).filter(line => line.starts_with(conflict) or line == suspect)
    expect logged.find(suspect) == if total >= 100 { some(100) } else { none }

    match close {
      :well | :receiver_fails => {}
      :signal => process.signal(:term)
      :output_lost => process.close_output()
      :report_lost => set_disk_fault(:full)
    }

    expect process.wait_for_exit(1m) == exit_code_for(close, total >= 100)
    expect process.stderr().count("pass is suspect") == if total >= 100 { 1 } else { 0 }
    if close is :report_lost { return }

    expect saved_report().stations.sum(station => station.frames.conflict) == total
    expect says_suspect() == (total >= 100)
    if close is :well | :receiver_fails {
      expect payloads(process.stdout()) == ["a".repeat(100), "c", "d"]
    }
  })
}
