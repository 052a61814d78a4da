// Runs the real main on a simulated machine, in simulated time. The tests here are of the checks
// before a pass and of the exit code, and scenes/ has a file for each other subject.
import tasks
import server/scenarios { run_command, set_disk_fault, start_command }
import ./scenes/fake_receiver { play_receiver }
import ./scenes/helpers { payloads, reassemble, records, saved_report, starts_of }

pub fn on_machine(scene: fn()) {
  scenarios.run(main, autostart: false, other_programs: play_receiver, scene)
}

// Stands in for the reader of the output. Before each write, it stalls for the next of these times.
shared type SlowReader { stalls: Deque<Duration> }

shared port Stalls = SlowReader { next }

fn SlowReader.next(edit self) -> Duration { @stalls.pop_front() else 0s }

data SlowStdout {}

SlowStdout is Stdout {
  forward write, flush

  fn write_unbuffered(self, data: [u8], more_ms: Int) -> Stdout.write_unbuffered {
    stall = Stalls.next()
    if stall > 0s and tasks.sleep(stall) is not :woke { return :canceled }
    Stdout.write_unbuffered(data, more_ms)
  }
}

pub fn with_slow_reader(stalls: [Duration], scene: fn()) {
  scenarios.run(
    () => {
      var reader = SlowReader { stalls: Deque() }
      for stall in stalls { reader.stalls.push_back(stall) }
      with Stalls = take reader {
        with Stdout = SlowStdout {} { main() }
      }
    },
    autostart: false,
    other_programs: play_receiver,
    scene,
  )
}

test "a wrong command line exits with 2" with scenarios {
  on_machine(() => {
    expect reassemble(each("", "--timeout 0s '1 1'")).exit_code == 2
    expect run_command("'1 1'").exit_code == 2
  })
}

test "no receiver starts unless N is a whole number from 0 up" with scenarios {
  on_machine(() => {
    result = reassemble("--restarts {each("-1", "1.5", "two", "''", "1e3")} '1 0=a | 1'")
    expect result.exit_code == 2 and result.stdout == "" and starts_of(1) == 0
  })
}

test "a report that can't be saved is found out before the pass" with scenarios {
  on_machine(() => {
    result = run_command("--report missing/report.json '1 1'")
    expect result.exit_code == 2 and result.stdout == ""
    expect result.stderr.contains("can't save the report")
  })
}

test "no receiver starts if the file for recovered packets can't be made, or is the report"
    with scenarios {
  on_machine(() => {
    path = each("no/such/folder/late.jsonl", ".", "report.json", "./report.json")
    result = reassemble("--recovered {path} '1 say=started 0=a'")
    expect result.exit_code == 2 and result.stdout == "" and records(result.stderr).size == 1
    expect result.stderr.contains("can't create the file for recovered packets")
    expect saved_report().ending == :unfinished
  })
}

test "a receiver that fails doesn't stop the others, and the exit code is 1" with scenarios {
  on_machine(() => {
    result = reassemble("'1 exit=127' '2 1 1s 2'")
    expect result.exit_code == 1 and payloads(result.stdout) == ["<1.0>", "<2.0>"]
    failed = saved_report().stations[0]
    expect failed.exit == "exit code 127" and failed.station is none
  })
}

test "a report that can't be saved after the pass says that it's unfinished" with scenarios {
  on_machine(() => {
    process = start_command("--report report.json '1 1 10s'")
    expect process.wait_for_exit(5s) is none
    set_disk_fault(:full)
    expect process.wait_for_exit(1m) == 3 and saved_report().ending == :unfinished
  })
}

test "a report that's lost after a signal exits with 3, and not by the signal" with scenarios {
  on_machine(() => {
    process = start_command("--report report.json '1 1 600s'")
    expect process.wait_for_exit(5s) is none
    set_disk_fault(:full)
    process.signal(:term)
    expect process.wait_for_exit(1m) == 3
  })
}
