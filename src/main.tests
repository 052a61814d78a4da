// These tests run the real main on a simulated machine, in simulated time.
import codec
import io
import json
import tasks
import server/scenarios { run_command, start_command }
import ./samples { encode }

// Stands in for the shell. A receiver's command is a list of steps:
//
//     5       sends all of packet 5        2s      sleeps
//     5:0/2   sends its fragment 0 of 2    exit=3  exits with that code
//     5!      sends it with a bit flipped
//
// A fragment's payload is its counter and index, as in "<5.0>". The first word is the station's id.
fn play_receiver(_program: Str) -> u8 {
  words = "{Env.args()[1]}".words().map(word => copy word)
  for word in words[1..] {
    if word.strip_prefix("exit=") is some(code) { return u8(number(code)) }
    if word.strip_suffix("s") is some(seconds) {
      if tasks.sleep(1s * number(seconds)) is not :woke { return 1 }
    } else {
      io.write_stdout(frame_for(number(words[0]), word)) catch _ { return 1 }
    }
  }

  0
}

fn number(digits: Str) -> u16 { u16(digits.to_int() else panic("not a number: {digits}")) }

fn frame_for(station: u16, word: Str) -> List<u8> {
  (counter, part) = word.trim_suffix("!").cut(':')
  (index, count) = (part else "0/1").cut('/')
  payload = "<{counter}.{index}>"
  var bytes = encode(station, number(counter), number(index), number(count else "1"), payload)
  if word.ends_with("!") { bytes[20] ^= 1 }
  bytes
}

fn on_machine(scene: fn()) {
  scenarios.run(main, autostart: false, other_programs: play_receiver, scene)
}

// Returns the payloads in the output's complete lines.
fn payloads(output: Str) -> List<Text> {
  (complete, some(_)) = output.cut_last('\n') else return []
  complete.lines().map(line => {
    hex = json.parse(line).at("payload").text() catch e { panic("bad line: {e}") }
    (codec.from_hex(hex) else panic("bad hex: {hex}")).utf8_lossy()
  })
}

test "a packet is one line of JSON" with scenarios {
  on_machine(() => {
    result = run_command("'1 16383 1'")
    expect result.exit_code == 0
    expect result.stdout.lines() == [
      `{"sequence":0,"counter":16383,"payload":"3c31363338332e303e"}`,
      `{"sequence":2,"counter":1,"payload":"3c312e303e"}`,
    ]
  })
}

test "a slow station mends what a fast one lost, across the wrap" with scenarios {
  on_machine(() => {
    result = run_command("'1 16382 16383! 0:1/2 1' '2 2s 16382 16383 0:0/2 1'")
    expect payloads(result.stdout) == ["<16382.0>", "<16383.0>", "<0.0><0.1>", "<1.0>"]
  })
}

test "packets come out during the pass, and a hung station delays them by the timeout"
    with scenarios {
  on_machine(() => {
    process = start_command("--timeout 10s '1 1 1s 3 600s' '2 1 600s'")
    expect process.wait_for_exit(10s) is none and payloads(process.stdout()) == ["<1.0>"]
    expect process.wait_for_exit(2s) is none and payloads(process.stdout()) == ["<1.0>", "<3.0>"]
    expect process.wait_for_exit(1h) == 0
  })
}

test "a wrong command line exits with 2" with scenarios {
  on_machine(() => {
    expect run_command(each("", "--timeout 0s '1 1'")).exit_code == 2
  })
}
