# reassemble

Runs several ground stations' receivers during a pass, merges their fragment frames as they arrive,
and prints each whole packet once, in counter order. It also saves a report of the gaps and of each
station's late and corrupt frames.

    stet build -o tmp/reassemble
    tmp/reassemble --report tmp/report.json 'demo/receiver.py 1' 'demo/receiver.py 2 --delay 0.5'

Each receiver is a shell command that writes one station's frames to its standard output. The pass
ends when they have all exited and no restart is due, or at Ctrl-C, which still prints the packets
that were held and saves the report.

| Option | Meaning |
|-|-|
| `--report FILE` | Where to save the report. It's required. |
| `--recovered FILE` | Where to write packets that become whole too late for standard output. |
| `--timeout DURATION` | How long to wait for a station that's behind and silent, 5s by default. Set it above the largest difference in latency. |
| `--restarts N` | How often to start each receiver again if it fails, 0 by default. |
| `--verbose` | Also log each duplicate and fill-in. |

The exit code is 0 after a pass, even one with gaps, 1 if a receiver's last run failed, 2 if the
pass couldn't start, and 3 if packets, recovered packets or the report couldn't be written. A
suspect pass exits with 4 in place of 0 or 1. After a signal, the program ends by that signal,
unless the code is 3.

If standard output is a regular file that's also the report or the `--recovered` file, by any name,
the program logs the error `can't use standard output`, changes no file, and exits with 2. By then
the shell's `>` has already emptied that file. Standard error isn't checked in this way.

A pass is **suspect** once the stations' `conflict` counts add up to 100. It goes on and prints the
same packets, but some may be lost or misnumbered though the gaps don't show it, so don't archive it
unchecked.

## Restarting a receiver
With `--restarts N`, a receiver that exits with a nonzero code or is killed is started again a
second later, at most N times. One that exits with 0 is finished. Nothing is started again after a
signal, or once the output is lost.

The others are read meanwhile. Its station could still fill a hole, so it's waited for until
`--timeout` runs out. Set that above a second plus the time that a receiver takes to come up.

A run may *replay* its receiver's recording from the start. It's known by its first good frame,
which has to be the same as the receiver's very first, and what it sends again counts as copies.

A receiver keeps its station id and its one entry in the report, where the counts add up over its
runs. Each restart logs the warning `receiver restarted`, whose `restart` counts from 1.

## Recovering late packets
A slow station may bring the rest of a packet after it was declared a gap, or a packet from before
the first. With `--recovered FILE`, such a packet is written to FILE as soon as it's whole, once, in
the same form as on standard output. FILE is in order of recovery, and `sequence` is negative for a
packet from before the first. Standard output is the same as without the option. To join the two
into one archive, in order:

    tmp/reassemble --report report.json --recovered late.jsonl RECEIVER... > packets.jsonl
    sort -t: -k2,2n packets.jsonl late.jsonl > archive.jsonl

FILE is created or emptied before the pass. It can't be the report. The pass waits for each write,
so a pipe or a disk that stalls holds it up. The fragments of lost packets stay in memory until the
pass ends.

Recovery stops once the pass is suspect, or when a write to FILE fails. That logs the error
`can't write recovered packets`, and leaves the packet an `incomplete` gap. The pass goes on.

## Frames
Numbers are big-endian, and the check values are CRC-32, as in zlib.

| Offset | Bytes | Field |
|-|-|-|
| 0 | 4 | The marker `1A CF FC 1D` |
| 4 | 2 | The length of the whole frame, at least 22 |
| 6 | 2 | Station id |
| 8 | 2 | Packet counter, 0 to 16383 |
| 10 | 2 | Fragment index, from 0 |
| 12 | 2 | Fragment count |
| 14 | 4 | Check value of the 14 bytes before it |
| 18 | length − 22 | Payload |
| length − 4 | 4 | Check value of all the bytes before it |

A corrupt frame is *complete* if its header's check value matches, a marker or the end of the run
comes right after its stated length, and no good frame ends exactly there. Nothing inside it is
used. After any other damage, bytes may have been lost, so the next frame is looked for from the
damaged one's second byte.

Good frames that arrive within an unfinished frame's stated length wait to be merged, since they
could be its payload. Each one with the station's id restarts its timeout meanwhile.

## What it writes
**Packets** go to standard output, one to a line, with the payload in hex. `sequence` numbers the
pass's packets from 0, gaps included, and doesn't wrap.

    {"sequence":11,"counter":1,"payload":"7061636b6574203136333835"}

If their reader stalls, the lines wait in memory and the pass goes on. Beyond 64 MiB of them, the
pass may wait too. Waiting lines can take about twice that much memory.

**The log** goes to standard error as JSON lines: gaps, timeouts, frames that were corrupt,
conflicting or too late, each `packet recovered`, and what the receivers print as errors. The error
`pass is suspect` is logged once, at the 100th conflict.

**The report** is JSON. Its `ending` is `finished`, `interrupted`, `output_lost`, or `unfinished` if
the program is still running or was killed. `suspect` is true or false. `packets` counts the lines
of standard output, and `recovered_packets` those of FILE. `gaps` and `lost_packets` give what's
still lost at the end. Each gap has its first `sequence` and `counter`, its number of `packets`, and
a `reason`: `missing`, `incomplete`, or `disputed` if its fragments disagreed on the count. A lost
packet of which a fragment was kept is a gap of its own.

Each station has the `exit` of its receiver's last run, its `timeouts`, its `restarts`, its
`recovered_fragments`, which is how many of its `too_late` frames were used in recovered packets,
and these `frames`:

| Count | Frames that |
|-|-|
| `first`, `fill_in` | brought a new fragment, of the newest packet or of an older one |
| `duplicate`, `late_copy` | repeated a fragment, of the newest packet or of an older one |
| `too_late` | came after their packet was declared a gap, or are from before the first packet |
| `conflict` | had another fragment count or payload than an earlier frame |
| `corrupt` | were damaged, cut short or out of range |
| `total` | are any of those |
| `late` | are `fill_in`, `late_copy` or `too_late` |

## Limits
The counter starts again every 16,384 packets, which is a *lap*, and nothing in a frame says which
lap it's from. While every station keeps within these limits, each packet gets its right number,
even if payloads repeat. The one exception is a live run that happens to begin on a later lap's
repeat of its receiver's very first frame, such as an idle packet. It's taken for a replay, and
until its payloads differ from that lap's, **its packets are dropped, or are written under the
numbers of old holes.**

| | At most |
|-|-|
| How far a station's frames are behind the newest packet | 8192 packets |
| An outage of one station, or its late rise, while others cover for it | 15,358 packets |
| An outage of all stations, or any other jump past the newest packet | 8190 packets skipped |

Beyond them the program has to guess the lap, by the rules in NOTES.md, and it can guess wrongly.
- **A station that's further behind** is followed in its own lap while it keeps sending. When it
  rises, or resumes after a stall, it has to begin within 16 packets of the pass's first or of where
  it stopped. Or else it has to be less than 16,368 behind, and begin with a fragment that another
  station has brought in time. If it doesn't, or its payloads keep conflicting, **its packets can be
  written twice,** the second time a lap later, and the real packets with those numbers are lost.
- **A replay** is followed from its first frame as a station that's further behind is, so **its
  packets can be written twice** if its payloads keep conflicting, even in an unbroken recording, or
  if it skips over 8190 packets, or over 16 after a stall.
- **Any other restarted receiver** is the same station after a stall. If it sends again what an
  earlier run sent, from more than 8192 packets behind the newest, **those packets can be written
  twice** too. That includes a replay whose first frame is lost or damaged in only one of its runs.
- **A station that was out for longer** usually rejoins rightly. But it can be taken to be a lap or
  more behind if it missed about a whole number of laps, if it first delivers frames that it had
  buffered, or if it comes in over 16 packets ahead with a payload that was also sent a lap before.
  Until its payloads differ from that lap's, **its packets are dropped, or are written under the
  numbers of old holes,** and it holds up gaps.
- **After a longer outage of all stations,** up to 8193 of the next packets are taken for old ones,
  and **are dropped, or are written under the numbers of old holes.** `sequence` and the report's
  gaps are then short by whole laps.

With `--recovered`, a frame that's put in too early a lap can also **be recovered under the number
of an old gap,** or a negative one, and be joined to that packet's fragments.

**Recordings that are replayed at full speed can exceed these limits,** as with `cat`, since one
station can get half a lap ahead of another in a few milliseconds. Play them at the downlink's pace.
The receivers' backlogs can do the same after the pass has had to wait, for over 64 MiB of output,
for the log or for the `--recovered` file.

**Not every such pass is marked suspect.** Only conflicts count toward that. A packet that's written
twice isn't one, and nor is one that's dropped where the old lap has a gap or the same payload.

**Damage can be misjudged,** and that doesn't make a pass suspect either.
- **A frame inside a payload is taken as real** if the frame around it has a damaged header, has
  lost or gained bytes, or is followed by noise or a damaged marker. It can be written as a packet,
  make the real ones too late, or give its receiver the wrong station id.
- **Good frames are lost** if they follow a frame that lost its end, and its stated length happens
  to end where a damaged frame or noise does, just before a marker or the end of the run. It then
  looks complete.
- **A frame that loses its end delays its station's next ones,** until its stated length of up to
  65,535 bytes has come, or the run ends. While they keep coming, the output waits behind any hole,
  which on a slow link can take minutes. If they pause for the timeout, the station times out, and
  **packets that only it had are gaps,** though they had arrived. If the other stations get over
  8192 packets ahead meanwhile, it's a station that's further behind.

**A slow reader** has at most two minutes after a signal to take what's waiting, or the output is
lost. And give the log a stream of its own: if it shares the output's, a record can land inside a
line that's waiting for the reader. In a pipe, that's only so for a line of over 4096 bytes.

## What's proved
**Frames.** A frame is accepted exactly when it fits the table above and both check values match,
and its fields are read as the table says. Decoding never panics, and nothing past the stated length
affects the result. Finding the frames in a stream, checking their station id, and handing each one
on to be merged is only tested. So the rules below are about the frames that were handed on.

**Laps of the counter.**
- A packet within half a lap of the newest is put in the right lap, whatever its payload and however
  often the counter has wrapped. It has to be less than 15,360 past the furthest that its station
  has sent, or past the pass's first packet if the station has sent nothing. In a replay, that's the
  furthest that the run has sent.
- A replay's first frame is the exception. It goes where its receiver's very first did, and doesn't
  move the newest packet on. Each later frame that's at most 16 further on stays in that lap, up to
  the newest packet, unless it differs from what was taken there. Telling the merging that a new run
  has begun is only tested.
- For any other frame, it's only proved that NOTES.md's rules for choosing a lap are followed.
  **They can choose wrongly,** as "Limits" says.
- A counter up to 8192 behind the newest is never taken for a jump ahead.
- Nor is what NOTES.md calls a copy from the lap before, and it's never taken as a new fragment.
  Such a copy is known by its checksum.

The rest takes that choice of lap as given. It's about packets by their `sequence`, so it doesn't
rule out that a packet in the wrong lap is written again under another number.

**Merging.**
- A new fragment of a packet that's still open is always taken, unless its count differs. Nothing is
  held that wasn't sent, and nothing that's held is lost before its packet is written or is a gap.
- A packet is all of its fragments in order, and they agree on the count.
- A gap has no whole packet in it, and is declared only when every station has gone past it, timed
  out or ended. It's declared as soon as that's so, with the right reason. A whole packet waits only
  for those before it, and at the start for each live station's first frame.
- Each good frame is judged `first`, `fill_in` and so on as the table above says, though once its
  packet is written, a checksum tells a copy from a conflict. That the checksum notices a
  difference, and adding up the report's counts, is only tested.
- A station's time runs exactly while it's behind, and only its own good frames restart it. It times
  out at the first check after its full time, and the next check is due at the earliest deadline.
  Finding the good frames that wait inside an unfinished one, reading the clock, and making that
  check on time, is only tested.

**The output and the report.**
- Each line reads back as the packet that was merged, with its whole payload unchanged. The lines
  are in order, and no sequence number has two.
- Unless the output is lost, what a pass prints is exactly those lines. That a slow reader changes
  none of them is only tested.
- Once every receiver has ended, each packet from the first to the newest is in exactly one place:
  the output's lines, the recovered lines, or the report's gaps. Until then, that holds up to the
  first packet that's still waited for. Noticing that they have ended, and saving the report, is
  only tested.
- `packets`, `recovered_packets` and `lost_packets` count those three. `recovered_packets` also
  counts packets from before the first.
- The report says `suspect` exactly when the `conflict` counts in it add up to 100 or more.

**Recovering.**
- The merger hands back each `too_late` frame, and what had come of each gap's packet, unchanged.
  That all of it is passed on to recovery, until the pass is suspect or a write fails, is only
  tested.
- A late fragment that's passed on is kept if it's new and its count agrees, and never replaces
  another. Unless FILE has failed, no packet stays lost once its kept fragments are whole.
- A recovered packet is all of its fragments in order, and no other count came before it was whole.
  It's recovered once, and only after the write of its line, which reads back as it, has succeeded.
  What FILE holds after a failure is only tested.
- A lost packet of which something is kept is a gap of its own, with the right reason. Without the
  option, the report's gaps are those that were declared, and `recovered_packets` is 0.
- Recovering a packet changes neither the merger nor the lines for standard output. That a whole
  pass prints the same with the option as without it is only tested.

**Restarting.** These are about the record that's kept of each receiver's runs. Giving it N, telling
it of each exit, and starting the right command when it says, is only tested.
- It allows at most N + 1 runs, each only after the one before has ended, and none after an exit
  with 0. That no process of a run outlives it is only tested.
- After a failure with restarts left, the next run is due exactly a second after the failure is
  noticed.
- Once restarting is called off, it allows no more. Calling it off at a signal, and starting nothing
  once the output is lost, is only tested.
- A station that's waiting to restart is waited for like any other before a gap is declared, if the
  merging was told that a restart is to come. Telling it so is only tested.

Apart from decoding, the proofs are about calls that return. Indexes and 64-bit sums that the
compiler can't prove safe are checked at run time, and would stop the program.

## What's only tested
Besides the jobs named above: running and stopping the receivers, signals, options, exit codes, the
log, and each station's part of the report.

- src/model.tests compares a pass's lines, recovered lines, gaps, deadlines and counts with a slow
  model's after each drawn step, both within a few packets, where receivers also fail and restart,
  and with stations laps apart.
- src/laps.tests compares drawn passes of many laps, outages, slow stations, replays and idle
  packets with what the satellite really sent, and checks that each packet that was heard whole is
  in one of the two outputs. The tests named "known limit" record what "Limits" describes.
- src/stream.tests compares the reader with a plain one, on damaged streams in drawn chunks, and
  with what was sent, when payloads hold frames.
- src/pass.tests checks a station's deadline while its frames wait behind one that lost its end.
- src/main.tests runs the command on a simulated machine. Its passes with faults check at every step
  that no packet is printed twice, and drawn passes have to come out the same if the reader stalls.
- test/run.py uses real processes, pipes and signals, and a pass of 200,000 packets.
- test/recovery.py does so with `--recovered`, and gives it files that can't take a line.
- test/restarts.py does so with `--restarts`, and looks for processes that a run left behind.
- test/same_file.py sends the output to the report or the recovered file, by many names.
- test/stalled.py stalls a real reader during an outage, and with 64 MiB waiting and more.
- test/blocked.py leaves the output or the log unread. slow/stuck_output.py does so for the full
  minute after a signal, and is run by hand.
