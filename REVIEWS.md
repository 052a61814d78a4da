# Reviews

## 2027-01-07, of 065906e
Three bugs, none in restarting itself. `frame(station, number, payload)` is test/helpers.py's.

### Bugs, worst first
**1. A long frame that loses its end gets a sound station timed out, and a packet is lost.**
- *Input:* default options. Two receivers each write packets 0 to 59, one every 250 ms, in one
  fragment each. Packet 1 has 2000 bytes of payload, and the others 18. Station 1 misses packet 5.
  Station 2 writes only the first 100 bytes of packet 1's frame, and all its other frames whole.
- *Right:* 60 packets, no gap and no timeout. Station 2 wrote packet 5 on time, and never went more
  than half a second without a good frame. NOTES.md says that a good frame restarts a station's
  timeout, and that no gap is declared while a live station could still fill it (rule 4). That's
  also what the program does if the same frame has a flipped bit and keeps its length.
- *It did:* took none of station 2's frames for 12 s, timed it out, and declared packet 5 `missing`.
  It wrote 59 packets and exited with 0. The report blames station 2 for a timeout and 47 late
  frames, one of them `too_late`. With `--recovered`, packet 5 goes to that file.

**2. A frame inside a damaged frame's payload is taken as real.** This needs a payload that holds a
whole frame, as an echo of a ground test might, so it should be rare.
- *Input:* one receiver writes `frame(1, 0, frame(9, 5000, b"inner"))` with its last bit flipped,
  and then `frame(1, n)` for n from 1 to 199.
- *Right:* packets 1 to 199, from station 1, with the first frame corrupt. A damaged frame is never
  used (rule 6), and this one has a sound header and all of its bytes.
- *It did:* wrote one packet, counter 5000 with the payload `inner`, which was never sent. It named
  the station 9, and counted all 199 good frames as corrupt. The report has no gaps and isn't
  suspect, and the exit code was 0.
- If the inner frame has the station's own id, and the damaged one is packet 1 of 0 to 199, the false
  packet is written too, with a gap of 4999 before it, and the 198 real ones are `too_late`.

**3. The report leaves out `exit` where NOTES.md says that it's null.** This one is minor.
- *Input:* `reassemble --report report.json 'cat frames; sleep 5' > /dev/full`, with any good frames.
- *Right:* `"exit": null`, by NOTES.md's "Restarting".
- *It did:* saved a station with no `exit` key, so a script that reads `station["exit"]` fails. The
  `unfinished` report has none either. `station` is left out in the same way for a receiver that
  sent no good frame, which neither README.md nor NOTES.md mentions.

### For the owner to decide
Each of these was seen, and ended with exit code 0 and `suspect` false unless it says otherwise.

Not written down anywhere:
- **A report that's also standard output costs the whole pass.** `--report out 'cat frames' > out`
  leaves only the report, which says `finished` and counts 5 packets that no longer exist. README.md
  warns of this slip only for `--recovered`. Should it be refused, or warned of too?

Named in README.md or NOTES.md:
- **A restarted receiver that replays** (NOTES.md's open question). One that sends 8194 packets,
  fails, and sends them again has all 8194 written twice, with a false gap of 8190. With 8193, none
  is. With 20,000, 16,384 are written twice, and that pass is suspect. Any receiver that reads a
  recording from its start behaves so, and it breaks SPEC.md's "a packet is emitted once".
- **A far-behind station that restarts.** Station 2 sends 0 to 99 and fails. Station 1 sends 0 to
  12,199 but for 200. Station 2 comes back with 200 to 299: 99 are written twice, and 200 is written
  a lap late. It needn't resend anything for this.
- **An outage of all stations.** After packets 0 to 99, 9100 to 9199 are dropped and no gap is
  reported. With `--recovered` they're numbered from -7284, so the joined archive has them first.
  With idle payloads, an outage of 9000 after 20,000 packets silently drops the next 7384.
- **A station that misses exactly a lap** has its next 10 packets written under the numbers of old
  holes, if the other station left some there.
- **A receiver that keeps failing, and repeats one old frame in each run, never times out.** With
  `--timeout 2s --restarts 8`, the packets behind a hole waited 8 s, until its last run (exit code
  1). With a large N they'd wait for the whole pass.
- **`corrupt` can be far from the number of damaged frames,** and the team judges stations by it.
  50 frames in a row with a damaged marker count as 1. One damaged frame whose payload holds the
  marker three times counts as 4.
- **A `--recovered` file that's also standard output** has lines overwritten. The owner has accepted
  that.

### Tried, and found right
- 400 drawn passes through real processes, compared with what was sent: 1 to 4 stations, up to 8000
  packets across the wrap, loss, flipped bits, shuffled fragments, and runs that fail or are killed
  in mid-frame, with `--restarts` and `--recovered`. Packets, gaps, starts, totals, corrupt counts
  and exit codes all matched.
- The edges of `--restarts` and `--timeout`, and of each row of README.md's "Limits".
- SIGINT, SIGTERM, SIGHUP, SIGQUIT and SIGKILL to the process group with a restart due, which left
  no process behind. An ignored SIGHUP, and the program or a receiver stopped and continued.
- 300 receivers restarted 5 times each, a receiver with a detached helper, one that changes its
  station id, and the program as its own receiver.
- A slow reader while a receiver exits with a full pipe, a closed or full output or log, a pipe for
  `--recovered`, and bytes that aren't UTF-8 in a receiver's errors.
- A million packets, half a million gaps or recovered packets, a packet of 65,535 fragments, frames
  of the largest length, and 500 MB of noise. Each took a few seconds at most.

## 2027-01-07, of ea912ee
A second review of the same code, which looked where the first didn't. It found one more bug. The
three above are still open.

### Bug
**4. A reader that stalls for a few seconds costs packets, and others are written twice.** It needs
one station to have a long outage meanwhile.
- *Input:* `--recovered late.jsonl`, and two receivers with no difference in latency. They write
  packets 0 to 19,999 by the clock, 2000 a second, as `frame(station, n, b"%018d" % n)`. Station 1
  is out from 1000 to 12,999. Station 2 misses 10,050, 10,150 and every hundredth from there on.
  Standard output is a full pipe (test/helpers.py's `start_blocked`) that's first read 7.5 s into
  the pass. A receiver whose own pipe is full waits, and drops nothing.
- *Right:* 19,970 packets, 30 lost and none recovered, which is what the program gives when the
  reader keeps up. README.md's "Limits" allows an outage of 15,358 packets while others cover for
  it. Station 2 did, and it fell behind only because the program stopped reading it.
- *It did,* in 4 runs of 4: wrote 19,949 packets, and declared 21 `missing` that station 1 had sent
  whole. It recovered 2100 or so under sequences from -3384 up, and all but those 21 are on standard
  output too, so the joined archive has them twice, against SPEC.md's "emitted once". The report
  blames station 1 for as many `too_late` frames. It isn't suspect, and the exit code was 0.
- Without `--recovered`, the same 21 are lost. With 200-byte payloads, the one run was right.

### For the owner to decide
Each of these was seen, and ended with exit code 0 and `suspect` false unless it says otherwise.

Not written down anywhere:
- **Replaying recordings with `cat` is a race.** One file gets half a lap ahead of another in a few
  milliseconds. Station 1's has packets 0 to 11,999 but for 100, and station 2's has 100 to 11,999,
  with payloads of 4 to 18 bytes. In 11 runs of 120, 11,899 packets were written twice, around a
  false gap of over 4000. The other runs were right. Of 120 drawn replays of 40,000 packets, with
  loss and fades of under 1000, 15 had packets written twice and others lost, and those were
  suspect. "Limits" covers this in packets, but nothing says that a replay goes beyond them.
- **A counter that's reset in mid-pass loses what follows.** After packets 3000 to 3499, new ones
  from 0 to 499 are all `too_late`, and no gap is reported. With `--recovered` they're numbered from
  -3000, so the joined archive has them first.
- **A receiver that's a pipeline isn't restarted when its first command fails,** as `nc … | decode`
  might. `(cat frames; exit 7) | cat` counts as finished, as in any `sh`. Should README.md warn?
- **A receiver gets neither the program's standard input nor its other descriptors.**
  `cat frames | reassemble --report r cat` is an empty pass. `"cat "<(…)` fails, with exit code 1.
- **A frame's last check value covers its header only weakly.** With 8 fragments to a packet and one
  payload, a station's 131,072 headers give just 32,768 check values. So the 18-byte header of packet
  43's fragment 0, followed by the rest of packet 128's fragment 7, is a good frame if their lengths
  are equal, and packet 43 is written with the wrong bytes. A link would have to lose exactly the
  bytes between, so this is very rare, and it comes from the layout.

Named in README.md or NOTES.md:
- **A pause in the downlink times out a station that missed the last packet before it.** Station 2
  is 0.5 s slower, and misses packet 9. After a pause of 6 s, station 1 misses packet 12, which is
  declared a gap half a second before station 2 brings it. If station 2 has packet 9, nothing is
  lost. So a `--timeout` above the difference in latency, as README.md advises, isn't always enough.
- **One stale frame at the start of a stream,** as from the buffer of an earlier pass, can cost the
  pass. Packet 5000 and then 0 to 199 gives only the stale packet, and no gap. If a second station
  sends 0 to 199 too, the first no longer holds up gaps, and the 20 that only it had are lost.
- **One first frame with another station's id** makes the receiver's 200 other frames corrupt.

### Tried, and found right
- The 2 s after a signal, for a receiver that's a pipeline, a list or a plain command and flushes
  up to 1.5 s later. One that had exited before the signal, unnoticed, keeps its own `exit`.
- A receiver that exits or is stopped with a 1 MiB pipe behind a slow reader, one that closes its
  streams, one that reads a serial line, and one whose orphan writes while another receiver ends.
- A real terminal: Ctrl-C, a hangup, and a receiver that tries to read it.
- Receivers' variables, signal masks and limit on open files. Commands that are empty, span lines or
  aren't UTF-8. Timeouts from 1 µs to 292 years.
- `--recovered` with the standard streams closed. A report that's a folder, a named pipe or
  /dev/stderr. Packets and the log in one pipe, where every line was whole and the counts matched.
- A packet of 2.2 GB, which took 12 s and 11 GB of memory.
