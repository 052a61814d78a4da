# Notes

## Open questions
- **What do the receivers write?** SPEC.md lists a frame's fields but no layout, so README.md
  defines one. It has a second check value, over the header, so that a damaged length can't hold up
  the frames behind it. If the real receivers differ, src/frame.stet has the layout.
- **What if a station is more than 8192 packets behind?** By the counter comparison alone, its old
  packets look new, and would be written again. "Emitted once" is taken to matter more: a frame that
  carries on from its own station's last one stays in that station's lap of the counter. The price
  is that a station which misses 16384 packets almost exactly is taken to be a lap behind.
- **What if fragments disagree on the count?** Nothing says which is right, so a packet that isn't
  yet whole is withheld and reported as a gap, even if a full set that agrees arrives later.

## Rules that always hold
1. No packet is written twice, and packets are written in counter order.
2. A packet is written only when all of its fragments are present and agree on the count.
3. 16383 followed by 0 is the next packet, and a counter in the window behind the newest is never
   taken for a jump ahead.
4. No gap is declared while a live station could still fill it.
5. Every packet from the first to the newest is either written or reported as a gap.
6. Decoding a frame never reads beyond its stated length, and a damaged frame is never used.
