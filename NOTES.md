# Notes

## Rules that always hold
1. No packet is written twice, and standard output is in counter order.
2. A packet is written only when all of its fragments are present and agree on the count.
3. 16383 followed by 0 is the next packet, and a counter in the window behind the newest is never
   taken for a jump ahead.
4. No gap is declared while a live station could still fill it, even one that's waiting to restart.
5. Each packet from the first to the newest ends in exactly one place: standard output, the
   `--recovered` file, or the report's gaps.
6. Decoding a frame never reads beyond its stated length, and a damaged frame is never used.
7. A copy from the lap before, as defined below, never moves the newest packet on, and is never
   written again.
8. A station that keeps up with the pass loses no packet because its payloads repeat, unless a new
   run of its receiver is taken for a replay.
9. The report says `suspect` exactly when its conflicts add up to 100 or more.
10. With `--recovered`, until the pass is suspect or a write fails, no packet is lost whose
    fragments have all come and agree on the count. No other is ever recovered.
11. Standard output is the same with `--recovered` as without it.
12. With `--restarts N`, no receiver is started more than N + 1 times, or again after it has exited
    with 0.
13. A receiver never has two runs at once, and none is left running when the pass ends.
14. Once the program has had a signal or has lost its output, nothing is started again.
15. A receiver that replays an unbroken recording from its start has no packet written twice, unless
    its payloads keep conflicting. The replay then leaves its lap, as any station's stream would.
16. While up to 64 MiB of output is waiting, a slow reader only delays the lines. It gets the same
    packets as a prompt one.
17. Nothing inside a good frame, or a complete corrupt one, is merged as a frame.

## Choosing a lap
These are the only guesses about laps, and no other is to be added. Payloads can repeat a lap apart,
as idle packets do, and the owner accepts that this can mislead the last two of them. The rules
above take the choice of lap as given, and README.md's "Limits" says when it can be wrong.
- A frame that carries on from its own station's furthest one stays in that station's lap. "Carries
  on" means from 1024 packets back to 8191 ahead. After a silence of 4096 packets, it means within
  16 packets, and for a station's first frame, within 16 of the pass's first packet.
- If it differs from the fragment that was taken there, SPEC.md's comparison is followed after all.
- One odd packet is only a conflict, though, if it's within 16 of its station's furthest, after no
  such silence, and the station's last conflict wasn't in another packet within 16 of it.
- A frame is a *copy from the lap before*, and belongs one lap before where all that would put it,
  when these three hold. It's then a `late_copy`, or `too_late` if that packet is a gap, and its
  station goes on from there in that lap.
  - It would move the newest packet on by more than 16.
  - Its count and payload, by their checksum, are those of the fragment with its index that was
    taken one lap before, whether or not that packet has been written.
  - Its station has sent nothing past that earlier packet.
- A new run is a *replay* if its first good frame has the counter, index, count and payload of its
  receiver's very first. That frame goes where it did then, whatever the rules above say. For the
  rest of that run, those rules take the run's furthest packet for the station's. Gaps, timeouts and
  later runs still go by the station's own furthest.

## Recovering
- What had come of a gap's packet is kept until the pass ends, and `too_late` frames add to it. They
  also add to a packet from before the first, which is never a gap, even if it stays incomplete or
  its write fails.
- A late fragment doesn't count as "taken" when a lap is chosen, even once its packet is recovered.
- Once the pass is suspect or a write has failed, late frames are thrown away, and change no gap's
  reason.
- A packet counts as recovered only when its whole line is written. After a failed write, the file
  is cut back to its last whole line, if it can be.
- The file is synced once, before the last report is saved. If that fails, the log has the error
  `can't sync recovered packets` and the exit code is 3. The lines that were written still count as
  recovered, though the disk may lose them.
- The file is emptied only once the `unfinished` report is saved. Any other name for the report,
  such as a link to it, is refused as its own path is.

## Restarting
- A station ends only with its receiver's last run. Until then it's waited for and times out like
  any other, and a restart doesn't give it more time.
- A run that couldn't start or needed the terminal has failed too, so it's started again.
- The second before a restart begins when the failure is noticed. While the pass is held up, as
  below, no failure is noticed and nothing is started.
- No frame and no line of errors spans two runs.
- The report leaves out `exit` for a run that was still going when the output was lost, even if an
  earlier run failed.
- An N that doesn't fit in 63 bits is refused.

## Other rules
- The frame layout is README.md's, with no longer counter and no timestamp.
- If its fragments disagree on the count before a packet is whole, it's withheld and reported as a
  gap, even if a full set that agrees arrives later.
- A counter exactly 8192 ahead of the newest is behind it.
- The pass begins at the earliest packet of any station, so nothing is written until each has sent a
  good frame, timed out or ended. Holes after that packet are gaps, whichever station was faster.
  Packets lost before it, or after the newest, can't be seen and aren't reported.
- A station's timeout runs only while it's behind the newest packet, so not before the pass, nor in
  a pause once it has caught up. A good frame restarts it, and makes a timed-out station live again.
- So does a good frame of the station that arrives inside an unfinished frame: on arrival, and again
  if it's merged. Until then, the station has got no further. If the receiver has no id yet, the
  frame has to have the unfinished one's.
- A timed-out receiver is left running. When a receiver's shell exits, anything that it left running
  in the background is killed.
- A line that a receiver prints as an error is logged once it's complete. Only its first 1000 bytes
  are shown, and none of it if it's over 1 MiB.
- A gap is final for standard output and the log, and is declared as soon as it may be, so a station
  should send in counter order.
- Of two payloads for one fragment, the first is kept, whether it came in time or late. A packet
  that's whole stays whole.
- Frames of a packet that's already printed are compared with it by a 64-bit checksum. One is kept
  for each fragment until the pass ends, which takes about 40 MB for a million fragments.
- A receiver's station id is the one in its first good frame. A frame with another id is corrupt.
- A corrupt frame is *complete* if its length is at least 22, its header's check value matches, a
  whole marker or the end of the run comes right after that length, and no good frame, of any
  station, ends exactly there. It counts as one corrupt frame. So does everything from any other
  corrupt frame to the next marker. Either is logged without waiting for what follows it.
- Standard output is compared with the report and the `--recovered` file once, at the start, and
  only if it's a regular file. If `/dev/stdout` can't be looked at, the pass goes ahead.
- The report is saved as `unfinished` before the receivers start, replacing any earlier file. After
  `output_lost`, its `packets` includes some that didn't get out, and those that were still held
  are neither counted nor reported as gaps.
- Each write to the output takes all the lines that are waiting. The pass is held up while over 64
  MiB more wait behind it, or while the log or the `--recovered` file is blocked. Receivers aren't
  read then, and however long that lasts, it counts as at most 100 ms of a station's timeout.
- The last report is saved once the output has taken every line, or is lost.
- At SIGINT, SIGTERM or SIGHUP, receivers get 2 s to exit, and a write that has begun gets 60 s.
  After both, the rest of the packets get 60 s. If a write runs out, the ending is `output_lost`.
  Otherwise it's `finished` if the receivers had all ended before the signal. A second Ctrl-C, or a
  log or `--recovered` file that's still blocked after 3 minutes, leaves the report `unfinished`.
