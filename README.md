# reassemble

A satellite team receives the same downlink at several ground stations. Each station misses or
damages some of it, and each has its own latency. `reassemble` combines what they heard during a
pass into one stream of packets, and reports how well each station did.

The satellite numbers its packets with a 14-bit counter, and sends each in one or more fragments.
Each station has a *receiver*, a program that writes a *frame* for every fragment that it hears.
`reassemble` runs all the receivers and merges their frames as they arrive. It throws away copies,
and prints each whole packet once, in counter order. If a packet isn't whole, the later ones wait,
since a slower station may still bring it. Once every station has gone past it, timed out or ended,
the packet is declared a *gap*, and the output goes on.

## Running a pass
This example builds the program and runs a pass with two pretend stations, one of which is half a
second slower. Run it from the project's top folder. The pretend stations need Python 3.

    stet build -o tmp/reassemble
    tmp/reassemble --report tmp/report.json 'demo/receiver.py 1' 'demo/receiver.py 2 --delay 0.5' \
      > tmp/packets.jsonl
    head -n 2 tmp/packets.jsonl

The pass logs its corrupt frames and gaps to the terminal, and then `head` prints:

    {"sequence":1,"counter":16375,"payload":"7061636b6574203136333735"}
    {"sequence":2,"counter":16376,"payload":"7061636b6574203136333736"}

Of the 20 packets that were sent, 17 are in tmp/packets.jsonl. Neither station had all of the other
three, so tmp/report.json lists them as gaps, with the sequence numbers 0, 10 and 18.

For a real pass, give one shell command for each station. It has to write that station's frames to
its standard output, in the layout under "Frames". Receivers get no standard input. A receiver
fails if it exits with a nonzero code or is killed, and one that's a pipeline fails only if its last
command does.

The pass ends when the receivers have all exited and no restart is due. You can also end it with
Ctrl-C, which still prints the packets that were held and saves the report. Read "Limits" before you
rely on what it writes.

| Option | Meaning |
|-|-|
| `--report FILE` | Where to save the report. It's required. |
| `--recovered FILE` | Where to write packets that become whole too late for standard output. |
| `--timeout DURATION` | How long to wait for a station that's behind and silent, 5s by default. Set it above the largest difference in latency. |
| `--restarts N` | How often to start each receiver again if it fails, 0 by default. |
| `--verbose` | Also log each duplicate and fill-in. |

| Exit code | Meaning |
|-|-|
| 0 | The pass ran, though it may have gaps. |
| 1 | A receiver's last run failed. |
| 2 | The pass couldn't start. |
| 3 | Packets, recovered packets or the report couldn't be written. |
| 4 | The pass is suspect. This takes the place of 0 or 1. |

After a signal, the program ends by that signal, unless the code is 3.

A pass is **suspect** once the stations' `conflict` counts add up to 100. It goes on and prints the
same packets, but some may be lost or misnumbered though the gaps don't show it, so don't archive it
unchecked.

If standard output is a regular file that's also the report or the `--recovered` file, by any name,
the program logs the error `can't use standard output`, changes no file, and exits with 2. By then
the shell's `>` has already emptied that file. Standard error isn't checked in this way.

### Restarting a receiver
With `--restarts N`, a receiver that fails is started again a second later, at most N times. One
that exits with 0 is finished. Nothing is started again after a signal, or once the output is lost.

The other receivers are read meanwhile. The failed one's station could still fill a hole, so it's
waited for until `--timeout` runs out. Set that above a second plus the time that a receiver takes
to come up.

A new run may *replay* its receiver's recording from the start. It's taken for a replay if its first
good frame has the counter, index, count and payload of the receiver's very first. What it sends
again then counts as copies.

A receiver keeps its station id and its one entry in the report, where the counts add up over its
runs. Each restart logs the warning `receiver restarted`, whose `restart` counts from 1.

### Recovering late packets
A slow station may bring the rest of a packet after it was declared a gap, or a packet from before
the first. With `--recovered FILE`, such a packet is written to FILE as soon as it's whole, once, in
the same form as on standard output. FILE is in order of recovery, and `sequence` is negative for a
packet from before the first. Standard output is the same as without the option.

In this example, the second station is too slow to be waited for. Sorting the two files together
gives one archive, in order, with the same 17 packets as above.

    tmp/reassemble --report tmp/report.json --recovered tmp/late.jsonl --timeout 200ms \
      'demo/receiver.py 1' 'demo/receiver.py 2 --delay 2' > tmp/packets.jsonl
    sort -t: -k2,2n tmp/packets.jsonl tmp/late.jsonl > tmp/archive.jsonl

FILE is created or emptied before the pass. It can't be the report. The pass waits for each write,
so a pipe or a disk that stalls holds it up. The fragments of lost packets stay in memory until the
pass ends.

Recovery stops once the pass is suspect, or when a write to FILE fails. That logs the error
`can't write recovered packets`, and leaves the packet an `incomplete` gap. The pass goes on.

## What it writes
**Packets** go to standard output, one to a line, with the payload in hex. `sequence` numbers the
pass's packets from 0, gaps included, and doesn't wrap.

    {"sequence":11,"counter":1,"payload":"7061636b6574203136333835"}

If their reader stalls, the lines wait in memory and the pass goes on. Beyond 64 MiB of them, the
pass may wait too. Waiting lines can take about twice that much memory.

**The log** goes to standard error as JSON lines: gaps, timeouts, frames that were corrupt,
conflicting or too late, each `packet recovered`, and what the receivers print as errors. The error
`pass is suspect` is logged once, at the 100th conflict.

**The report** is JSON. Its `ending` is `finished`, `interrupted`, `output_lost`, or `unfinished` if
the program is still running or was killed. `suspect` is true or false. `packets` counts the lines
of standard output, and `recovered_packets` those of FILE. `gaps` and `lost_packets` give what's
still lost at the end. Each gap has its first `sequence` and `counter`, its number of `packets`, and
a `reason`: `missing`, `incomplete`, or `disputed` if its fragments disagreed on the count. A lost
packet of which a fragment was kept is a gap of its own.

Each of its `stations` has the `receiver` command, the `station` id, and the `exit` of the
receiver's last run. The report leaves out `station` and `exit` when there's none. There's no id
until the receiver has sent a good frame. There's no exit in an `unfinished` report, or for a run
that was still going when the output was lost, even if an earlier run failed.

A station also has its `timeouts`, its `restarts`, its `recovered_fragments`, which is how many of
its `too_late` frames were used in recovered packets, and these counts of `frames`:

| Count | Frames that |
|-|-|
| `first`, `fill_in` | brought a new fragment, of the newest packet or of an older one |
| `duplicate`, `late_copy` | repeated a fragment, of the newest packet or of an older one |
| `too_late` | came after their packet was declared a gap, or are from before the first packet |
| `conflict` | had another fragment count or payload than an earlier frame |
| `corrupt` | were damaged, cut short or out of range, or had another station's id |
| `total` | are any of those |
| `late` | are `fill_in`, `late_copy` or `too_late` |

## Frames
Numbers are big-endian, and the check values are CRC-32, as in zlib.

| Offset | Bytes | Field |
|-|-|-|
| 0 | 4 | The marker `1A CF FC 1D` |
| 4 | 2 | The length of the whole frame, at least 22 |
| 6 | 2 | Station id |
| 8 | 2 | Packet counter, 0 to 16383 |
| 10 | 2 | Fragment index, from 0 |
| 12 | 2 | Fragment count |
| 14 | 4 | Check value of the 14 bytes before it |
| 18 | length − 22 | Payload |
| length − 4 | 4 | Check value of all the bytes before it |

A corrupt frame is *complete* if its stated length is at least 22, its header's check value matches,
a whole marker or the end of the run comes right after that length, and no good frame of any station
ends exactly there. Nothing inside it is used. After any other damage, bytes may have been lost, so
the next frame is looked for from the damaged one's second byte.

A receiver's station id is the one in its first good frame, and a frame with another id is corrupt.

Good frames that arrive within an unfinished frame's stated length wait to be merged, since they
could be its payload. Each one with the station's id restarts its timeout meanwhile.

## Limits
### Laps of the counter
The counter starts again every 16,384 packets, which is a *lap*, and nothing in a frame says which
lap it's from. While every station keeps within these limits, each packet gets its right number,
even if payloads repeat. The one exception is a live run that happens to begin on a later lap's
repeat of its receiver's very first frame, such as an idle packet. It's taken for a replay, and
until its payloads differ from that lap's, **its packets are dropped, or are written under the
numbers of old holes.**

| | At most |
|-|-|
| How far a station's frames are behind the newest packet | 8192 packets |
| An outage of one station, or its late rise, while others cover for it | 15,358 packets |
| An outage of all stations, or any other jump past the newest packet | 8190 packets skipped |

Beyond them the program has to guess the lap, by the rules in NOTES.md, and it can guess wrongly.
- **A station that's further behind** is followed in its own lap while it keeps sending. When it
  rises, or resumes after a stall, it has to begin within 16 packets of the pass's first or of where
  it stopped. Or else it has to be less than 16,368 behind, and begin with a fragment that another
  station has brought in time. If it doesn't, or its payloads keep conflicting, **its packets can be
  written twice,** the second time a lap later, and the real packets with those numbers are lost.
- **A replay** is followed from its first frame as a station that's further behind is, so **its
  packets can be written twice** if its payloads keep conflicting, even in an unbroken recording, or
  if it skips over 8190 packets, or over 16 after a stall.
- **Any other restarted receiver** is the same station after a stall. If it sends again what an
  earlier run sent, from more than 8192 packets behind the newest, **those packets can be written
  twice** too. That includes a replay whose first frame is lost or damaged in only one of its runs.
- **A station that was out for longer** usually rejoins rightly. But it can be taken to be a lap or
  more behind if it missed about a whole number of laps, if it first delivers frames that it had
  buffered, or if it comes in over 16 packets ahead with a payload that was also sent a lap before.
  Until its payloads differ from that lap's, **its packets are dropped, or are written under the
  numbers of old holes,** and it holds up gaps.
- **After a longer outage of all stations,** up to 8193 of the next packets are taken for old ones,
  and **are dropped, or are written under the numbers of old holes.** `sequence` and the report's
  gaps are then short by whole laps.

With `--recovered`, a frame that's put in too early a lap can also **be recovered under the number
of an old gap,** or a negative one, and be joined to that packet's fragments.

**Recordings that are replayed at full speed can exceed these limits,** as with `cat`, since one
station can get half a lap ahead of another in a few milliseconds. Play them at the downlink's pace.
The receivers' backlogs can do the same after the pass has had to wait, for over 64 MiB of output,
for the log or for the `--recovered` file.

**Not every such pass is marked suspect.** Only conflicts count toward that. A packet that's written
twice isn't one, and nor is one that's dropped where the old lap has a gap or the same payload.

### Damaged and misleading frames
The program can misjudge these, and that needn't make a pass suspect either.
- **A counter that's reset, or a first frame that's stale or has another station's id, can cost the
  rest of a pass.** The frames that follow are then taken to be late or corrupt, and no gap need
  show the loss.
- **A frame inside a payload is taken as real** if the frame around it has a damaged header, has
  lost or gained bytes, or is followed by noise or a damaged marker. It can be written as a packet,
  make the real ones too late, or give its receiver the wrong station id.
- **Good frames are lost** if they follow a frame that lost its end, and its stated length happens
  to end where a damaged frame or noise does, just before a marker or the end of the run. It then
  looks complete.
- **A frame that loses its end delays its station's next ones,** until its stated length of up to
  65,535 bytes has come, or the run ends. While they keep coming, the output waits behind any hole,
  which on a slow link can take minutes. If they pause for the timeout, the station times out, and
  **packets that only it had are gaps,** though they had arrived. If the other stations get over
  8192 packets ahead meanwhile, it's a station that's further behind.
- **`corrupt` can differ widely from the number of damaged frames.** Any number in a row whose
  markers are damaged count as one. One that isn't complete can count again for each marker in its
  payload.

### Pauses and slow readers
**A pause in the downlink** that's longer than `--timeout` times out a station that missed the last
packet before it. A hole just after the pause can then be declared a gap before that station brings
its packet, even though the timeout is above the difference in latency.

**A slow reader** has at most two minutes after a signal to take what's waiting, or the output is
lost. And give the log a stream of its own: if it shares the output's, a record can land inside a
line that's waiting for the reader. In a pipe, that's only so for a line of over 4096 bytes.

## What's proved
`stet prove` proves the following for every input. Apart from decoding, the proofs are about calls
that return. Indexes and 64-bit sums that the compiler can't prove safe are checked at run time, and
would stop the program. The jobs that connect these parts are under "What's only tested".

**Frames.** A frame is accepted exactly when it fits the table under "Frames" and both check values
match, and its fields are read as the table says. Decoding never panics, and nothing past the stated
length affects the result. The rules below are about the frames that were handed on to be merged.

**Laps of the counter.**
- A packet within half a lap of the newest is put in the right lap, whatever its payload and however
  often the counter has wrapped. It has to be less than 15,360 past the furthest that its station
  has sent, or past the pass's first packet if the station has sent nothing. In a replay, that's the
  furthest that the run has sent.
- A replay's first frame is the exception. It goes where its receiver's very first did, and doesn't
  move the newest packet on. Each later frame that's at most 16 further on stays in that lap, up to
  the newest packet, unless it differs from what was taken there.
- For any other frame, it's only proved that NOTES.md's rules for choosing a lap are followed.
  **They can choose wrongly,** as "Limits" says.
- A counter up to 8192 behind the newest is never taken for a jump ahead.
- Nor is what NOTES.md calls a copy from the lap before, and it's never taken as a new fragment.
  Such a copy is known by its checksum.

The rest takes that choice of lap as given. It's about packets by their `sequence`, so it doesn't
rule out that a packet in the wrong lap is written again under another number.

**Merging.**
- A new fragment of a packet that's still open is always taken, unless its count differs. Nothing is
  held that wasn't sent, and nothing that's held is lost before its packet is written or is a gap.
- A packet is all of its fragments in order, and they agree on the count.
- A gap has no whole packet in it, and is declared only when every station has gone past it, timed
  out or ended. It's declared as soon as that's so, with the right reason. A whole packet waits only
  for those before it, and at the start for each live station's first frame.
- Each good frame is judged `first`, `fill_in` and so on as the report's table says, though once its
  packet is written, a checksum tells a copy from a conflict.
- A station's time runs exactly while it's behind, and only its own good frames restart it. It times
  out at the first check after its full time, and the next check is due at the earliest deadline.

**The output and the report.**
- Each line reads back as the packet that was merged, with its whole payload unchanged. The lines
  are in order, and no sequence number has two.
- Unless the output is lost, what a pass prints is exactly those lines.
- Once every receiver has ended, each packet from the first to the newest is in exactly one place:
  the output's lines, the recovered lines, or the report's gaps. Until then, that holds up to the
  first packet that's still waited for.
- `packets`, `recovered_packets` and `lost_packets` count those three. `recovered_packets` also
  counts packets from before the first.
- The report says `suspect` exactly when the `conflict` counts in it add up to 100 or more.

**Recovering.**
- The merger hands back each `too_late` frame, and what had come of each gap's packet, unchanged.
- A late fragment that's passed on to recovery is kept if it's new and its count agrees, and never
  replaces another. Unless FILE has failed, no packet stays lost once its kept fragments are whole.
- A recovered packet is all of its fragments in order, and no other count came before it was whole.
  It's recovered once, and only after the write of its line, which reads back as it, has succeeded.
- A lost packet of which something is kept is a gap of its own, with the right reason. Without the
  option, the report's gaps are those that were declared, and `recovered_packets` is 0.
- Recovering a packet changes neither the merger nor the lines for standard output.

**Restarting.** These are about the record that's kept of each receiver's runs.
- It allows at most N + 1 runs, each only after the one before has ended, and none after an exit
  with 0.
- After a failure with restarts left, the next run is due exactly a second after the failure is
  noticed.
- Once restarting is called off, it allows no more.
- A station that's waiting to restart is waited for like any other before a gap is declared.

## What's only tested
- **The command** is only tested: its options, its exit codes, signals, the log, and running and
  stopping the receivers.
- **Reading a stream** is only tested: finding its frames, checking their station id, handing each
  one on to be merged, and finding the good frames that wait inside an unfinished one.
- **In merging,** it's only tested that a checksum notices a difference, that the clock is read
  rightly, and that timeouts are checked on time.
- **For the output,** it's only tested that a slow reader changes none of the lines.
- **For the report,** noticing that the receivers have ended, adding up the counts of frames, the
  rest of each station's part, and saving the file are only tested.
- **In recovering,** it's only tested that everything the merger hands back is passed on, until the
  pass is suspect or a write fails. So are what FILE holds after a failure, and that a whole pass
  prints the same with the option as without it.
- **In restarting,** it's only tested that the record is given N and told of each exit, that the
  right command is started when the record says, and that the merging is told of each new run. So
  are that no process outlives its run, and that nothing is started after a signal or once the
  output is lost.

`stet test --scripts` runs the tests. Most modules have their own beside them, and these go further:

| Where | What it does |
|-|-|
| src/model.tests | It compares a pass's lines, recovered lines, gaps, deadlines and counts with a slow model's after each drawn step. Receivers fail and restart, and stations get laps apart. |
| src/laps.tests | It compares drawn passes of many laps, outages, slow stations, replays and idle packets with what the satellite really sent. Each packet that was heard whole has to be in one of the two outputs. |
| src/stream.tests | It compares the reader with a plain one on damaged streams in drawn chunks, and with what was sent when payloads hold frames. |
| src/pass.tests | It checks a station's deadline while its frames wait behind one that lost its end. |
| src/main.tests, src/scenes/ | They run the command on a simulated machine, with a file for each subject. Passes with faults check at every step that no packet is printed twice, and drawn passes have to come out the same if the reader stalls. |
| test/run.py | It uses real processes and pipes, and runs a pass of 200,000 packets. |
| test/signals.py | It sends real signals, while the output is read promptly, slowly or not at all. |
| test/timeouts.py | It checks who times out when the output or the log is blocked, or a receiver floods its pipes. |
| test/output_backlog.py | It stalls a real reader during an outage, and with 64 MiB waiting and more. |
| test/recovery.py | It uses `--recovered` with real files, including ones that can't take a line. |
| test/restarts.py | It uses `--restarts`, and looks for processes that a run left behind. |
| test/same_file.py | It sends the output to the report or the recovered file, by many names. |
| slow/stuck_output.py | It leaves the output unread for the full minute after a signal, so it's run by hand. |

The tests named "known limit" record much of what "Limits" describes. They're in src/merger.tests,
src/stream.tests and src/scenes/.
