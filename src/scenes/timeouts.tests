// How long a pass waits for a station that's behind.
import server/scenarios { start_command }
import /src/main { on_machine }
import ./helpers { lines_of, payloads, reassemble, saved_report }

test "packets come out during the pass, and a hung station delays them by the timeout"
    with scenarios {
  on_machine(() => {
    process = start_command("--report report.json --timeout 10s '1 1 1s 3 600s' '2 1 600s'")
    expect process.wait_for_exit(10s) is none and payloads(process.stdout()) == ["<1.0>"]
    expect process.wait_for_exit(2s) is none and payloads(process.stdout()) == ["<1.0>", "<3.0>"]
    expect process.wait_for_exit(1h) == 0
  })
}

test "the timeout is 5s by default" with scenarios {
  on_machine(() => {
    process = start_command("--report report.json '1 1 600s' '2 600s'")
    expect process.wait_for_exit(4900ms) is none and process.stdout() == ""
    expect process.wait_for_exit(200ms) is none and payloads(process.stdout()) == ["<1.0>"]
  })
}

test "each station times out at its own time" with scenarios {
  on_machine(() => {
    // Station 2 is awaited from the start, and station 3 from its frame 4s in.
    process = start_command("--report report.json --timeout 10s '1 1 3' '2 600s' '3 4s 1 600s'")
    expect process.wait_for_exit(9s) is none and process.stdout() == ""
    expect process.wait_for_exit(2s) is none and payloads(process.stdout()) == ["<1.0>"]
    expect process.wait_for_exit(2s) is none and payloads(process.stdout()) == ["<1.0>"]
    expect process.wait_for_exit(2s) is none and payloads(process.stdout()) == ["<1.0>", "<3.0>"]
  })
}

test "a station that timed out and came back is reported" with scenarios {
  on_machine(() => {
    expect payloads(reassemble("'1 1 3' '2 1 20s 2 4'").stdout) == ["<1.0>", "<3.0>", "<4.0>"]
    slow = saved_report().stations[1]
    expect slow.timeouts == 1 and slow.frames.too_late == 1
  })
}

test "a station that timed out and came back is waited for again" with scenarios {
  on_machine(() => {
    result = reassemble("--timeout 2s '1 0=a 2=c 3250ms 4=e' '2 0=a 3s 1=x 2=c 500ms 3=d'")
    expect result.stdout == lines_of([(0, 0, "a"), (2, 2, "c"), (3, 3, "d"), (4, 4, "e")])
    expect result.exit_code == 0 and result.stderr.contains("station timed out")
  })
}

test "each time that a station times out is counted" with scenarios {
  on_machine(() => {
    expect reassemble("'1 1 9' '2 1 20s 2 20s 3 20s'").exit_code == 0
    expect saved_report().stations.map(station => station.timeouts) == [0, 3]
  })
}

test "corrupt frames don't keep a station from timing out" with scenarios {
  on_machine(() => {
    process = start_command("--report report.json '1 1' '2 2s 1! 2s 1! 600s'")
    expect process.wait_for_exit(6s) is none and payloads(process.stdout()) == ["<1.0>"]
  })
}

test "a station isn't timed out while its good frames wait behind one that lost its end"
    with scenarios {
  // The second sends only 100 bytes of packet 1, and is the only one with packet 5.
  (count, timeout, filler) = each((60, "5s", "x*18"), (16, "2s", "x"))
  words = List.filled_by(count, packet => "{packet}={if packet == 1 { "L*2000" } else { filler }}")
  one = words.filter(word => not word.starts_with("5=")).join(" 250ms ")
  two = words.join(" 250ms ").replace("L*2000", "L*2000^100")
  on_machine(() => {
    result = reassemble("--timeout {timeout} '1 {one}' '2 {two}'")
    expect result.exit_code == 0 and payloads(result.stdout).size == count
    expect saved_report().stations.map(station => station.timeouts) == [0, 0]
  })
}

test "noise and corrupt frames behind one that lost its end restart no timeout" with scenarios {
  on_machine(() => {
    junk = "250ms noise 250ms 1=b! ".repeat(7)
    result = reassemble("--timeout 1s '1 0=a 2=c 3=d' '2 0=a 1=L*2000^100 {junk} 1=b 2=c 3=d'")
    expect result.exit_code == 0 and payloads(result.stdout) == ["a", "c", "d"]
  })
}

test "frames that are found as a receiver ends start the others' time then" with scenarios {
  on_machine(() => {
    result = reassemble("'1 1 0=L*1000^20 3 20s' '2 1 22s 2'")
    expect payloads(result.stdout) == ["<1.0>", "<2.0>", "<3.0>"]
  })
}

test "known limit: a pause in the downlink times out a station that missed the packet before it"
    with scenarios {
  on_machine(() => {
    (before_pause, expected) = each(("", "a b d"), ("1=b", "a b c d"))
    result = reassemble("'1 0=a 1=b 6s 3=d' '2 500ms 0=a {before_pause} 6s 2=c 3=d'")
    expect payloads(result.stdout).join(" ") == expected
  })
}
