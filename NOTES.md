# Notes

## Rules that always hold
These take the choice of lap as given. README.md's "Limits" says when that can be wrong.
1. No packet is written twice, and standard output is in counter order.
2. A packet is written, to either output, only when all of its fragments are present and agree on
   the count.
3. 16383 followed by 0 is the next packet. A counter in the window behind the newest is never taken
   for a jump ahead, and a copy from the lap before is neither taken for one nor written again.
4. No gap is declared while a live station could still fill it, even one that's waiting to restart.
5. Each packet from the first to the newest ends in exactly one place: standard output, the
   `--recovered` file, or the report's gaps.
6. Decoding a frame never reads beyond its stated length. A damaged frame is never used, and nothing
   inside a good frame, or a complete corrupt one, is merged as a frame.
7. A station that keeps up with the pass loses no packet because its payloads repeat, unless a new
   run of its receiver is taken for a replay.
8. A receiver that replays an unbroken recording from its start has no packet written twice, unless
   its payloads keep conflicting. The replay then leaves its lap, as any station's stream would.
9. The report says `suspect` exactly when its conflicts add up to 100 or more.
10. With `--recovered`, standard output is the same as without it. Until the pass is suspect or a
    write fails, no packet is lost whose fragments have all come and agree on the count.
11. With `--restarts N`, no receiver is started more than N + 1 times. None is started again after
    it has exited with 0, or once the program has had a signal or has lost its output.
12. A receiver never has two runs at once, and none is left running when the pass ends.
13. While up to 64 MiB of output is waiting, a slow reader only delays the lines. It gets the same
    packets as a prompt one.

## Choosing a lap
These are the only guesses about laps, and no other is to be added. Payloads can repeat a lap apart,
as idle packets do, and the owner accepts that this can mislead the last two of them. A `too_late`
fragment doesn't count as "taken" here, even once its packet is recovered.
- A frame that carries on from its own station's furthest one stays in that station's lap. "Carries
  on" means from 1024 packets back to 8191 ahead. After a silence of 4096 packets, it means within
  16 packets, and for a station's first frame, within 16 of the pass's first packet.
- If it differs from the fragment that was taken there, SPEC.md's comparison is followed after all.
- One odd packet is only a conflict, though, if it's within 16 of its station's furthest, after no
  such silence, and the station's last conflict wasn't in another packet within 16 of it.
- A frame is a *copy from the lap before*, and belongs one lap before where all that would put it,
  when these three hold. It's then a `late_copy`, or `too_late` if that packet is a gap, and its
  station goes on from there in that lap.
  - It would move the newest packet on by more than 16.
  - Its count and payload, by their checksum, are those of the fragment with its index that was
    taken one lap before, whether or not that packet has been written.
  - Its station has sent nothing past that earlier packet.
- A replay's first frame goes where its receiver's very first did, whatever the rules above say. For
  the rest of that run, those rules take the run's furthest packet for the station's. Gaps, timeouts
  and later runs still go by the station's own furthest.

## Packets and gaps
- The pass begins at the earliest packet of any station, so nothing is written until each has sent a
  good frame, timed out or ended. Holes after that packet are gaps, whichever station was faster.
  Packets before it, or after the newest, are never gaps, even if a late one stays incomplete or its
  write fails.
- A gap is final for standard output and the log, and is declared as soon as it may be, so a station
  should send in counter order.
- If its fragments disagree on the count before a packet is whole, it stays a gap, even if a full
  set that agrees arrives later.
- Of two payloads for one fragment, the first is kept, whether it came in time or late. A packet
  that's whole stays whole.
- Frames of a packet that's already printed are compared with it by a 64-bit checksum. One is kept
  for each fragment until the pass ends, which takes about 40 MB for a million fragments.
- A complete corrupt frame counts as one. So does everything from any other corrupt frame to the
  next marker. Either is logged without waiting for what follows it.

## Timeouts
- A station's timeout runs only while it's behind the newest packet, so not before the pass, nor in
  a pause once it has caught up. A restart of its receiver doesn't give it more time.
- A good frame restarts the timeout, and makes a timed-out station live again. One that arrives
  inside an unfinished frame does so on arrival, and again if it's merged. Until then, the station
  has got no further. If the receiver has no id yet, the frame has to have the unfinished one's.
- The pass is held up while over 64 MiB wait behind a write, or while the log or the `--recovered`
  file is blocked. Receivers aren't read then, no failure is noticed, and nothing is started.
  However long that lasts, it counts as at most 100 ms of a station's timeout.

## Receivers
- A timed-out receiver is left running. When a receiver's shell exits, anything that it left running
  in the background is killed.
- A run that couldn't start or needed the terminal has failed too. The second before a restart
  begins when the failure is noticed.
- `--restarts` refuses an N that doesn't fit in 63 bits.
- A line that a receiver prints as an error is logged once it's complete. Only its first 1000 bytes
  are shown, and none of it if it's over 1 MiB.
- No frame and no line of errors spans two runs.

## Recovering
- `too_late` frames add to what had come of a gap's packet. Once recovery has stopped, they're
  thrown away, and change no gap's reason.
- A packet counts as recovered only when its whole line is written. After a failed write, the file
  is cut back to its last whole line, if it can be.
- The file is synced once, before the last report is saved. If that fails, the log has the error
  `can't sync recovered packets` and the exit code is 3. The lines that were written still count as
  recovered, though the disk may lose them.

## Starting and ending
- Standard output is compared with the report and the `--recovered` file once, at the start. If
  `/dev/stdout` can't be looked at, the pass goes ahead.
- The report is saved as `unfinished` before the receivers start, replacing any earlier file. Only
  then is the `--recovered` file emptied, or refused if it's the report by any name, such as a link.
- Each write to the output takes all the lines that are waiting. The last report is saved once the
  output has taken every line, or is lost. After `output_lost`, its `packets` includes some that
  didn't get out, and those that were still held are neither counted nor reported as gaps.
- At SIGINT, SIGTERM or SIGHUP, receivers get 2 s to exit, and a write that has begun gets 60 s.
  After both, the rest of the packets get 60 s. If a write runs out, the ending is `output_lost`.
  Otherwise it's `finished` if the receivers had all ended before the signal. A second Ctrl-C, or a
  log or `--recovered` file that's still blocked after 3 minutes, leaves the report `unfinished`.
