// A receiver for the simulated machine.
import io
import sockets
import tasks
import /src/samples { encode }

// Stands in for the shell. A receiver's command is a list of steps:
//
//     5        sends all of packet 5                 2s             sleeps, as does 300ms
//     5:0/2    sends its fragment 0 of 2             exit=3         exits with that code
//     5=a      sends packet 5, holding "a"           say=hi         writes that to standard error
//     5:0/2=a  sends that fragment, holding "a"      deaf           sleeps, and ignores SIGTERM
//     5=a*6/2  sends "aaaaaa", in 2 fragments        until_stopped  waits for SIGTERM, and goes on
//     5=echo9  holds two frames of station 9         noise          sends 3 bytes of noise
//     5!       sends it with a bit flipped
//     5^20     sends only its first 20 bytes
//
// Otherwise a fragment's payload is its counter and index, as in "<5.0>". The first word is the
// station's id. If the receiver is restarted, "|" comes between its runs, as in "1 5 exit=3 | 1 6".
pub fn play_receiver(_program: Str) -> u8 {
  runs = "{Env.args()[1]}".split('|').map(run => run.words().map(word => copy word))
  var words = runs[0]
  if runs.size > 1 {
    earlier = count_start(words[0]) catch _ { return 1 }
    words = runs[earlier]
  }

  for word in words[1..] {
    if word.strip_prefix("exit=") is some(code) { return u8(number(code)) }
    if word.strip_prefix("say=") is some(text) {
      io.print_error(text)
    } else if word == "deaf" {
      _ = sockets.receive_signals([:term], _ => tasks.sleep(1h))
    } else if word == "until_stopped" {
      _ = sockets.until_signal([:term], 1h, () => tasks.sleep(1h))
    } else if word.strip_suffix("ms") is some(ms) {
      if tasks.sleep(1ms * number(ms)) is not :woke { return 1 }
    } else if word.strip_suffix("s") is some(seconds) {
      if tasks.sleep(1s * number(seconds)) is not :woke { return 1 }
    } else {
      io.write_stdout(frame_for(number(words[0]), word)) catch _ { return 1 }
    }
  }

  0
}

// Adds a mark to the station's file of starts, and returns how many came before.
fn count_start(station: Str) -> Int {
  path: Path = "./starts-{station}"
  earlier = io.read_text(path) catch io.Error { reason: :missing, .. } { "" }
  io.save(path, "{earlier}+")
  earlier.size
}

fn number(digits: Str) -> u16 { u16(digits.to_int() else panic("not a number: {digits}")) }

fn frame_for(station: u16, word: Str) -> List<u8> {
  if word == "noise" { return copy "???".bytes }
  if word.cut('^') is (whole, some(size)) { return copy frame_for(station, whole)[..number(size)] }
  if word.strip_suffix("!") is some(sound) {
    var bytes = frame_for(station, sound)
    bytes[bytes.size - 1] ^= 1
    return bytes
  }

  (name, contents) = word.cut('=')
  (counter, part) = name.cut(':')
  if part is none and contents is some(text) {
    return frames_holding(station, number(counter) % 16384, text)
  }

  (index, count) = (part else "0/1").cut('/')
  payload = contents else "<{counter}.{index}>"
  encode(station, number(counter), number(index), number(count else "1"), payload)
}

pub fn echo_of(station: u16) -> List<u8> {
  encode(station, 5000, 0, 1, "z") + encode(station, 5001, 0, 1, "z")
}

fn frames_holding(station: u16, counter: u16, contents: Str) -> List<u8> {
  if contents.strip_prefix("echo") is some(other) {
    return encode(station, counter, 0, 1, echo_of(number(other)))
  }

  (repeated, fragments) = contents.cut('/')
  (text, times) = repeated.cut('*')
  count = number(fragments else "1")
  payload = text.repeat(number(times else "1") / count)
  var bytes = List<u8>()
  for index in 0..Int(count) {
    bytes.append(encode(station, counter, u16(index), count, payload))
  }

  bytes
}
