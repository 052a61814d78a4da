# Reviews

## 2027-01-07, of 065906e
Three bugs, none in restarting itself. `frame(station, number, payload)` is test/helpers.py's.

### Bugs, worst first
**1. A long frame that loses its end gets a sound station timed out, and a packet is lost.**
- *Input:* default options. Two receivers each write packets 0 to 59, one every 250 ms, in one
  fragment each. Packet 1 has 2000 bytes of payload, and the others 18. Station 1 misses packet 5.
  Station 2 writes only the first 100 bytes of packet 1's frame, and all its other frames whole.
- *Right:* 60 packets, no gap and no timeout. Station 2 wrote packet 5 on time, and never went more
  than half a second without a good frame. NOTES.md says that a good frame restarts a station's
  timeout, and that no gap is declared while a live station could still fill it (rule 4). That's
  also what the program does if the same frame has a flipped bit and keeps its length.
- *It did:* took none of station 2's frames for 12 s, timed it out, and declared packet 5 `missing`.
  It wrote 59 packets and exited with 0. The report blames station 2 for a timeout and 47 late
  frames, one of them `too_late`. With `--recovered`, packet 5 goes to that file.

**2. A frame inside a damaged frame's payload is taken as real.** This needs a payload that holds a
whole frame, as an echo of a ground test might, so it should be rare.
- *Input:* one receiver writes `frame(1, 0, frame(9, 5000, b"inner"))` with its last bit flipped,
  and then `frame(1, n)` for n from 1 to 199.
- *Right:* packets 1 to 199, from station 1, with the first frame corrupt. A damaged frame is never
  used (rule 6), and this one has a sound header and all of its bytes.
- *It did:* wrote one packet, counter 5000 with the payload `inner`, which was never sent. It named
  the station 9, and counted all 199 good frames as corrupt. The report has no gaps and isn't
  suspect, and the exit code was 0.
- If the inner frame has the station's own id, and the damaged one is packet 1 of 0 to 199, the false
  packet is written too, with a gap of 4999 before it, and the 198 real ones are `too_late`.

**3. The report leaves out `exit` where NOTES.md says that it's null.** This one is minor.
- *Input:* `reassemble --report report.json 'cat frames; sleep 5' > /dev/full`, with any good frames.
- *Right:* `"exit": null`, by NOTES.md's "Restarting".
- *It did:* saved a station with no `exit` key, so a script that reads `station["exit"]` fails. The
  `unfinished` report has none either. `station` is left out in the same way for a receiver that
  sent no good frame, which neither README.md nor NOTES.md mentions.

### For the owner to decide
Each of these was seen, and ended with exit code 0 and `suspect` false unless it says otherwise.

Not written down anywhere:
- **A report that's also standard output costs the whole pass.** `--report out 'cat frames' > out`
  leaves only the report, which says `finished` and counts 5 packets that no longer exist. README.md
  warns of this slip only for `--recovered`. Should it be refused, or warned of too?

Named in README.md or NOTES.md:
- **A restarted receiver that replays** (NOTES.md's open question). One that sends 8194 packets,
  fails, and sends them again has all 8194 written twice, with a false gap of 8190. With 8193, none
  is. With 20,000, 16,384 are written twice, and that pass is suspect. Any receiver that reads a
  recording from its start behaves so, and it breaks SPEC.md's "a packet is emitted once".
- **A far-behind station that restarts.** Station 2 sends 0 to 99 and fails. Station 1 sends 0 to
  12,199 but for 200. Station 2 comes back with 200 to 299: 99 are written twice, and 200 is written
  a lap late. It needn't resend anything for this.
- **An outage of all stations.** After packets 0 to 99, 9100 to 9199 are dropped and no gap is
  reported. With `--recovered` they're numbered from -7284, so the joined archive has them first.
  With idle payloads, an outage of 9000 after 20,000 packets silently drops the next 7384.
- **A station that misses exactly a lap** has its next 10 packets written under the numbers of old
  holes, if the other station left some there.
- **A receiver that keeps failing, and repeats one old frame in each run, never times out.** With
  `--timeout 2s --restarts 8`, the packets behind a hole waited 8 s, until its last run (exit code
  1). With a large N they'd wait for the whole pass.
- **`corrupt` can be far from the number of damaged frames,** and the team judges stations by it.
  50 frames in a row with a damaged marker count as 1. One damaged frame whose payload holds the
  marker three times counts as 4.
- **A `--recovered` file that's also standard output** has lines overwritten. The owner has accepted
  that.

### Tried, and found right
- 400 drawn passes through real processes, compared with what was sent: 1 to 4 stations, up to 8000
  packets across the wrap, loss, flipped bits, shuffled fragments, and runs that fail or are killed
  in mid-frame, with `--restarts` and `--recovered`. Packets, gaps, starts, totals, corrupt counts
  and exit codes all matched.
- The edges of `--restarts` and `--timeout`, and of each row of README.md's "Limits".
- SIGINT, SIGTERM, SIGHUP, SIGQUIT and SIGKILL to the process group with a restart due, which left
  no process behind. An ignored SIGHUP, and the program or a receiver stopped and continued.
- 300 receivers restarted 5 times each, a receiver with a detached helper, one that changes its
  station id, and the program as its own receiver.
- A slow reader while a receiver exits with a full pipe, a closed or full output or log, a pipe for
  `--recovered`, and bytes that aren't UTF-8 in a receiver's errors.
- A million packets, half a million gaps or recovered packets, a packet of 65,535 fragments, frames
  of the largest length, and 500 MB of noise. Each took a few seconds at most.
