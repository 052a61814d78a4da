// Which packets a pass writes, from stations that are close together, laps apart or replaying.
import server/scenarios { start_command }
import /src/main { on_machine }
import /src/report { FrameCounts }
import ./helpers { lines_of, packets_from, payloads, reassemble, saved_report }

test "a packet is one line of JSON" with scenarios {
  on_machine(() => {
    result = reassemble("'1 16383 1'")
    expect result.exit_code == 0
    expect result.stdout.lines() == [
      `{"sequence":0,"counter":16383,"payload":"3c31363338332e303e"}`,
      `{"sequence":2,"counter":1,"payload":"3c312e303e"}`,
    ]
  })
}

test "a packet of 65,536 bytes is written whole" with scenarios {
  on_machine(() => {
    hex = "6162".repeat(32_768)
    expect reassemble("'1 0=ab*32768/2'").stdout
      == `{"sequence":0,"counter":0,"payload":"` + hex + "\"}\n"
  })
}

test "a slow station mends what a fast one lost, across the wrap" with scenarios {
  on_machine(() => {
    result = reassemble("'1 16382 16383! 0:1/2 1' '2 2s 16382 16383 0:0/2 1'")
    expect payloads(result.stdout) == ["<16382.0>", "<16383.0>", "<0.0><0.1>", "<1.0>"]
  })
}

test "the pass begins with a slower station's earlier packet" with scenarios {
  on_machine(() => {
    result = reassemble("--verbose --timeout 1h '1 16383:0/2=b 0=d' '2 1500ms 16382=a 16383:1/2=c'")
    expect result.stdout == lines_of([(0, 16382, "a"), (1, 16383, "bc"), (2, 0, "d")])
    expect result.exit_code == 0 and result.stderr.contains("fill-in")
  })
}

test "a counter that's 8191 ahead is new, and one that's 8192 ahead is late" with scenarios {
  on_machine(() => {
    result = reassemble("'1 0=a 8191=b 16383=x 16382=c'")
    expect result.stdout == lines_of([(0, 0, "a"), (8191, 8191, "b"), (16382, 16382, "c")])
    expect result.exit_code == 0 and result.stderr.contains("frame too late")
  })
}

test "a very slow station's copy isn't written again, and its next packet fills in" with scenarios {
  on_machine(() => {
    expect packets_from("'1 0=a 100=b 6000=c 12000=d' '2 2s 100=b 101=e'")
      == "0=a 100=b 101=e 6000=c 12000=d"
    expect saved_report().stations[1].frames
      == FrameCounts { total: 2, late: 2, late_copy: 1, fill_in: 1 }
  })
}

test "a copy from a lap before is old if it would move the newest on by 17, and new if by 16"
    with scenarios {
  on_machine(() => {
    expect packets_from("'1 2s 0=a 100=b 8000=c 16000=d 16467=e' '2 0=a 4s 100=b 101=f'")
      == "0=a 100=b 101=f 8000=c 16000=d 16467=e"
    expect packets_from("'1 0=a 100=b 8000=c 16000=d 16468=e' '2 2s 16484=b'")
      == "0=a 100=b 8000=c 16000=d 16468=e 16484=b"
  })
}

test "a jump ahead is new if its payload differs, or its station is past the lap before"
    with scenarios {
  on_machine(() => {
    expect packets_from("'1 0=a 100=b 6000=c 12000=d' '2 2s 16484=x 16485=e'")
      == "0=a 100=b 6000=c 12000=d 16484=x 16485=e"
    expect packets_from("'1 0=a 6000=a 12000=a 16384=a 22384=a'")
      == "0=a 6000=a 12000=a 16384=a 22384=a"
  })
}

test "a run that replays its receiver's recording has no packet written twice" with scenarios {
  on_machine(() => {
    recording = "1 0=a 4000=b 8000=c 12000=d"
    expect packets_from("--restarts 1 '{recording} exit=7 | {recording} 12001=e'")
      == "0=a 4000=b 8000=c 12000=d 12001=e"
  })
}

test "each replay goes back to its receiver's own first frame, however many laps ago"
    with scenarios {
  on_machine(() => {
    recording = "100=b 6000=c 12000=d 18000=e 24000=f 30000=g"
    runs = "2 2s {recording} exit=7 | 2 100=b 6000=c exit=7 | 2 {recording} 30001=h"
    expect packets_from("--restarts 2 '1 0=a 100=b' '{runs}'") == "0=a {recording} 30001=h"
  })
}

test "a run that begins with another payload, or repeats a later frame, is no replay"
    with scenarios {
  on_machine(() => {
    runs = "1 0=i 4000=i 8000=i 12000=i exit=7 | 1 16384=x exit=7 | 1 20384=i 20385=z"
    expect packets_from("--restarts 2 '{runs}'")
      == "0=i 4000=i 8000=i 12000=i 16384=x 20384=i 20385=z"
  })
}

test "a replay neither holds up gaps that its station has passed, nor times it out" with scenarios {
  on_machine(() => {
    receivers = "'1 0=a 6000=b 12000=c exit=7 | 1 0=a 600s' '2 0=a 6000=b 2s 12000=c 600s'"
    process = start_command("--report report.json --restarts 1 {receivers}")
    expect process.wait_for_exit(3s) is none and payloads(process.stdout()) == ["a", "b", "c"]
    expect process.wait_for_exit(1h) == 0 and saved_report().stations[0].timeouts == 0
  })
}

test "a run after a replay that failed goes on from its station's furthest packet" with scenarios {
  on_machine(() => {
    runs = "1 0=i 6000=i 12000=i exit=7 | 1 0=i exit=7 | 1 16385=i"
    expect packets_from("--restarts 2 '{runs}'") == "0=i 6000=i 12000=i 16385=i"
  })
}

test "known limit: a run that resends from over half a lap back, but not from its start, repeats"
    with scenarios {
  on_machine(() => {
    expect packets_from("--restarts 1 '1 0=z 1=a 6000=b 8193=c exit=7 | 1 1=a'")
      == "0=z 1=a 6000=b 8193=c"
    expect packets_from("--restarts 1 '2 0=z 1=a 6000=b 8194=c exit=7 | 2 1=a'")
      == "0=z 1=a 6000=b 8194=c 16385=a"
  })
}

test "known limit: a run that begins on the next lap's repeat of its first frame loses packets"
    with scenarios {
  on_machine(() => {
    runs = "1 0=i 1=a 2=b 6000=c 12000=d exit=7 | 1 16384=i 16385=x 16386=y 16387=z"
    expect packets_from("--restarts 1 '{runs}'") == "0=i 1=a 2=b 6000=c 12000=d 16386=y 16387=z"
  })
}

test "known limit: a replay that conflicts in two packets close together leaves its lap"
    with scenarios {
  on_machine(() => {
    recording = "2 1s 0=a 1=x 2=y 6000=d 12000=e"
    expect packets_from("--restarts 1 '1 0=a 1=b 2=c' '{recording} exit=7 | {recording}'")
      == "0=a 1=b 2=c 6000=d 12000=e 16385=x 16386=y 22384=d 28384=e"
  })
}

test "known limit: a counter that's reset, or a stale or foreign first frame, costs what follows"
    with scenarios {
  on_machine(() => {
    expect packets_from("'1 3000=a 3001=b 0=c 1=d'") == "0=a 1=b" and saved_report().gaps == []
    expect packets_from("'1 5000=z 0=a 1=b'") == "0=z" and saved_report().gaps == []

    // The damaged frame isn't complete, so the frames of station 9 in its payload come first.
    expect packets_from("'1 0=echo9! noise 1=a 2=b'") == "0=z 1=z"
  })
}
