// What damaged frames cost the good ones around them.
import codec
import server/scenarios { start_command }
import /src/main { on_machine }
import /src/merger { Gap }
import /src/report { FrameCounts }
import ./fake_receiver { echo_of }
import ./helpers { packets_from, payloads, reassemble, saved_report }

test "a receiver's last frame is cut short, and the whole ones behind it still count"
    with scenarios {
  on_machine(() => {
    result = reassemble("'1 1 0=L*1000^20 2 4 0=L*1000^20' '2 1 1s 5'")
    expect payloads(result.stdout) == ["<1.0>", "<2.0>", "<4.0>", "<5.0>"]
    expect saved_report().stations[0].frames.corrupt == 2

    // They're merged before the station counts as ended, or packet 2 would be a gap.
    expect payloads(reassemble("'1 1 0=L*1000^20 2 2s' '2 1 3'").stdout)
      == ["<1.0>", "<2.0>", "<3.0>"]

    // Nor is it waited for after them.
    process = start_command("--report report.json '1 1 0=L*1000^20 2' '2 1 4 600s'")
    expect process.wait_for_exit(1s) is none
    expect payloads(process.stdout()) == ["<1.0>", "<2.0>", "<4.0>"]
  })
}

test "frames in a damaged frame's payload aren't merged, and it counts as one" with scenarios {
  on_machine(() => {
    result = reassemble("'1 0=echo9! 250ms 1=a 2=echo1! 3=echo1 4=b 5=echo1!'")
    expect result.exit_code == 0
      and result.stdout.lines() == [
        `{"sequence":0,"counter":1,"payload":"61"}`,
        `{"sequence":2,"counter":3,"payload":"` + codec.hex(echo_of(1)) + `"}`,
        `{"sequence":3,"counter":4,"payload":"62"}`,
      ]

    report = saved_report()
    expect report.gaps == [Gap { sequence: 1, counter: 2, packets: 1, reason: :missing }]
    expect report.stations.map(each => (each.station, each.frames))
      == [(1, FrameCounts { total: 6, first: 3, corrupt: 3 })]
  })
}

test "frames that take the place of a long frame's end are merged, even if they just fill it"
    with scenarios {
  on_machine(() => {
    expect packets_from("'1 0=a 1=L*2000^1976 2=c 3=d 4=e 5=L*2000^1990 6=g 7=h 8=i'")
      == "0=a 2=c 3=d 4=e 6=g 7=h 8=i"
  })
}
