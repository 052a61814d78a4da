# reassemble

Runs several ground stations' receivers during a pass, merges their fragment frames as they arrive,
and prints each whole packet once, in counter order. It also saves a report of the gaps and of each
station's late and corrupt frames.

    stet build -o tmp/reassemble
    tmp/reassemble --report tmp/report.json 'demo/receiver.py 1' 'demo/receiver.py 2 --delay 0.5'

Each receiver is a shell command that writes one station's frames to its standard output. The pass
ends when they have all exited, or at Ctrl-C, which still prints the packets that were held and
saves the report.

| Option | Meaning |
|-|-|
| `--report FILE` | Where to save the report. It's required. |
| `--timeout DURATION` | How long to wait for a station that's behind and silent, 5s by default. Set it above the largest difference in latency. |
| `--verbose` | Also log each duplicate and fill-in. |

The exit code is 0 after a pass, even one with gaps, 1 if a receiver failed, 2 if the pass couldn't
start, and 3 if packets or the report couldn't be written. Otherwise, after a signal, the program
ends by that signal.

## Frames
Numbers are big-endian, and the check values are CRC-32, as in zlib.

| Offset | Bytes | Field |
|-|-|-|
| 0 | 4 | The marker `1A CF FC 1D` |
| 4 | 2 | The length of the whole frame, at least 22 |
| 6 | 2 | Station id |
| 8 | 2 | Packet counter, 0 to 16383 |
| 10 | 2 | Fragment index, from 0 |
| 12 | 2 | Fragment count |
| 14 | 4 | Check value of the 14 bytes before it |
| 18 | length − 22 | Payload |
| length − 4 | 4 | Check value of all the bytes before it |

## What it writes
**Packets** go to standard output, one to a line, with the payload in hex. `sequence` numbers the
pass's packets from 0, gaps included, and doesn't wrap.

    {"sequence":11,"counter":1,"payload":"7061636b6574203136333835"}

**The log** goes to standard error as JSON lines: gaps, timeouts, frames that were corrupt,
conflicting or too late, and what the receivers print as errors.

**The report** is JSON. Its `ending` is `finished`, `interrupted`, `output_lost`, or `unfinished`
if the program is still running or was killed. Each gap has its first `sequence` and `counter`, its
number of `packets`, and a `reason`: `missing`, `incomplete`, or `disputed` if its fragments
disagreed on the count. Each station has its receiver's `exit`, its `timeouts`, and these `frames`:

| Count | Frames that |
|-|-|
| `first`, `fill_in` | brought a new fragment, of the newest packet or of an older one |
| `duplicate`, `late_copy` | repeated a fragment, of the newest packet or of an older one |
| `too_late` | came after their packet was declared a gap, or are from before the first packet |
| `conflict` | had another fragment count or payload than an earlier frame |
| `corrupt` | were damaged, cut short or out of range |
| `total` | are any of those |
| `late` | are `fill_in`, `late_copy` or `too_late` |

## What's proved
- A packet within half the counter's range of the newest is compared rightly, across any number of
  wraps, if its station is at most 7168 packets behind. For a station that's further behind, it's
  only proved that NOTES.md's rule for choosing a lap is followed, and that rule can choose wrongly.
  A counter in the window behind the newest never moves the newest on.
- The merger settles each sequence number once and in order, as a packet or in a gap. It loses no
  fragment that it has taken, and holds nothing back once every station has ended.
- A packet is all of its fragments in order, and they agree on the count.
- A gap has no whole packet in it, and is declared only when every station has gone past it, timed
  out or ended. No station times out before its full time since its last good frame.
- Decoding a frame never panics, and nothing past its stated length affects the result. A frame is
  accepted only if its last check value matches.

The rest is only tested: accepting good frames, finding them in a damaged stream, running the
receivers, timers and signals, printing, the log and the report's counts. The tests include a slow
model of the merger, simulated passes with faults that check at every step that no packet is printed
twice, and a real pass of 200,000 packets.

A 14-bit counter can't always say which lap a frame is from, if its station is over 8192 packets
behind or has missed that many. NOTES.md says what's done then.
