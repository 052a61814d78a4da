// Passes with `--recovered`.
import server/scenarios { main_host, write_file }
import /src/main { on_machine }
import /src/merger { Gap }
import /src/report { FrameCounts }
import ./helpers {
  lines_of, payloads, reassemble, records, recovered, saved_report, start_recovering,
}

// Runs a pass whose last receiver lingers. Returns its output, and the recovered packets as they
// were while it was still running.
fn recover_from(receivers: [Str], exit_code: Int = 0) -> (Text, Text) {
  process = start_recovering("--timeout 300ms '{receivers.join("' '")} 60s'")
  expect process.wait_for_exit(30s) is none
  so_far = recovered()
  expect process.wait_for_exit(1m) == exit_code and recovered() == so_far
  (process.stdout(), so_far)
}

const out_of_order = "1 10=a 19=j 14=e 13=d 14=z 13=d 17:0/2=h 18:0/2=p 18:0/2=q 18:1/2=r"

type Finish = well | receiver_fails | suspect | signal

test "a station that has timed out completes gaps, in a file that was emptied" with scenarios {
  on_machine(() => {
    write_file("late.jsonl", "left from an earlier pass\n")
    (output, late) = recover_from(["1 16382=a 16383:0/2=b 1=d 2=e", "2 2s 16383:1/2=c 0=x 1=d"])
    expect output == lines_of([(0, 16382, "a"), (3, 1, "d"), (4, 2, "e")])
    expect late == lines_of([(1, 16383, "bc"), (2, 0, "x")])
    expect saved_report().stations.map(station => station.recovered_fragments) == [0, 2]
  })
}

test "packets are recovered once each, as they come, and leave their gaps" with scenarios {
  on_machine(() => {
    (output, late) = recover_from([out_of_order])
    expect output == lines_of([(0, 10, "a"), (9, 19, "j")])
    expect late == lines_of([(4, 14, "e"), (3, 13, "d"), (8, 18, "pr")])

    report = saved_report()
    expect (report.packets, report.recovered_packets, report.lost_packets) == (2, 3, 5)
    expect report.gaps == [
      Gap { sequence: 1, counter: 11, packets: 2, reason: :missing },
      Gap { sequence: 5, counter: 15, packets: 2, reason: :missing },
      Gap { sequence: 7, counter: 17, packets: 1, reason: :incomplete },
    ]
    expect report.stations[0].recovered_fragments == 4
    expect report.stations[0].frames == FrameCounts { total: 10, first: 2, late: 8, too_late: 8 }
  })
}

test "without --recovered, late frames change no gap" with scenarios {
  on_machine(() => {
    expect reassemble("'{out_of_order}'").stdout == lines_of([(0, 10, "a"), (9, 19, "j")])
    report = saved_report()
    expect report.gaps == [Gap { sequence: 1, counter: 11, packets: 8, reason: :missing }]
    expect report.recovered_packets == 0 and report.stations[0].recovered_fragments == 0
  })
}

test "each recovered packet is logged, and the other records stay as they were" with scenarios {
  on_machine(() => {
    logged = records(reassemble("--verbose --recovered late.jsonl '{out_of_order}'").stderr)
    expect logged.filter(record => record.contains("recovered")) == [
      `"level":"info","msg":"packet recovered","sequence":4,"counter":14}`,
      `"level":"info","msg":"packet recovered","sequence":3,"counter":13}`,
      `"level":"info","msg":"packet recovered","sequence":8,"counter":18}`,
    ]
    expect logged.filter(record => not record.contains("recovered"))
      == records(reassemble("--verbose '{out_of_order}'").stderr)
  })
}

test "counts that disagree, in time or late, keep a packet from being recovered" with scenarios {
  on_machine(() => {
    in_time = "0=a 1:0/2=b 1:0/3=x 2:0/2=c 3:1/2=d 4=e"
    too_late = "1:1/2=b 2:1/3=x 2:1/2=c 3:1/2=y 3:0/2=f 3:0/3=z"
    (output, late) = recover_from(["1 {in_time} {too_late}"])
    expect output == lines_of([(0, 0, "a"), (4, 4, "e")]) and late == lines_of([(3, 3, "fd")])
    expect saved_report().gaps.map(gap => (gap.sequence, gap.reason.name))
      == [(1, "disputed"), (2, "disputed")]
  })
}

test "packets from before the first are recovered, and their holes aren't gaps" with scenarios {
  on_machine(() => {
    (output, late) = recover_from(["1 1=c 2=d 0:1/2=b 16382=x 16383:0/2=y 0:0/2=a"])
    expect output == lines_of([(0, 1, "c"), (1, 2, "d")])
    expect late == lines_of([(-3, 16382, "x"), (-1, 0, "ab")])
    expect saved_report().gaps == [] and saved_report().recovered_packets == 2
  })
}

test "a suspect pass recovers no more" with scenarios {
  on_machine(() => {
    (output, late) = recover_from(["1 0=a 3=d 0=x*99/99 1=b 0=x 2=c 4=e"], exit_code: 4)
    expect output == lines_of([(0, 0, "a"), (3, 3, "d"), (4, 4, "e")])
    expect late == lines_of([(1, 1, "b")])
    expect saved_report().gaps == [Gap { sequence: 2, counter: 2, packets: 1, reason: :missing }]
  })
}

test "packets are recovered while the receivers are being stopped" with scenarios {
  on_machine(() => {
    process = start_recovering("'1 0=a 2=c until_stopped 1=b'")
    expect process.wait_for_exit(5s) is none and recovered() == ""
    process.signal(:term)
    expect process.wait_for_exit(1m) == 143 and recovered() == lines_of([(1, 1, "b")])
    expect saved_report().ending == :interrupted and saved_report().gaps == []
  })
}

test "a failed write is logged once, stops recovery, and exits with 3 however the pass ends"
    with scenarios {
  finish = each(Finish.all)
  last_steps = match finish {
    :well => ""
    :receiver_fails => "exit=9"
    :suspect => "0=x*100/100"
    :signal => "600s"
  }

  // Only the long line doesn't fit. The frames after it come in the same write.
  steps = "0=a 9=j 1=b 5:0/2=f 2=c*9000 3=d 4:0/2=e 5:0/3=x 10=k"
  on_machine(() => {
    main_host().edit_disk(disk => { disk.max_file_size = 10_000 })
    process = start_recovering("'1 {steps} 10s {last_steps}'")
    expect process.wait_for_exit(5s) is none
    if finish is :signal { process.signal(:term) }
    expect process.wait_for_exit(1m) == 3 and payloads(process.stdout()) == ["a", "j", "k"]
    expect recovered() == lines_of([(1, 1, "b")])
    expect process.stderr().count(`"level":"error","msg":"can't write recovered packets"`) == 1
    expect process.stderr().count("packet recovered") == 1

    report = saved_report()
    expect report.ending == if finish is :signal { :interrupted } else { :finished }
    expect report.recovered_packets == 1 and report.stations[0].recovered_fragments == 1
    expect report.gaps == [
      Gap { sequence: 2, counter: 2, packets: 1, reason: :incomplete },
      Gap { sequence: 3, counter: 3, packets: 2, reason: :missing },
      Gap { sequence: 5, counter: 5, packets: 1, reason: :incomplete },
      Gap { sequence: 6, counter: 6, packets: 3, reason: :missing },
    ]
  })
}

test "a packet from before the first is no gap, even if its write fails" with scenarios {
  on_machine(() => {
    main_host().edit_disk(disk => { disk.max_file_size = 10_000 })
    expect recover_from(["1 5=a 4=b*9000"], exit_code: 3) == (lines_of([(0, 5, "a")]), "")
    expect saved_report().gaps == [] and saved_report().recovered_packets == 0
  })
}

test "recovered packets that can't be synced exit with 3, and the report is saved" with scenarios {
  on_machine(() => {
    process = start_recovering("'1 0=a 2=c 1=b 10s'")
    expect process.wait_for_exit(5s) is none
    main_host().edit_disk(disk => { disk.failing_syncs = 1 })
    expect process.wait_for_exit(1m) == 3 and saved_report().ending == :finished
    expect process.stderr().count(`"level":"error","msg":"can't sync recovered packets"`) == 1
  })
}

test "known limit: a very slow station that comes in on a recovered packet is taken to be ahead"
    with scenarios {
  on_machine(() => {
    (output, late) = recover_from(["1 0=a 6000=c 1s 100=b 12000=d", "2 2s 100=b"])
    expect output.ends_with(lines_of([(16484, 100, "b")])) and late == lines_of([(100, 100, "b")])
  })
}
