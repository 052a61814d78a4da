// Collects the packets that the merger has given up on, in case late frames make them whole. It
// uses no ports, and the merger never hears from it. Packets are kept by their sequence.
import ./assembly { Assembly }
import ./counter
import ./merger { Gap, GapReason, LateFragment, Packet }

// `late_senders` has a station's index for each fragment that it added late.
data Kept { held: Assembly, late_senders: List<Size> = [] }
type Entry = kept(Kept) | recovered

pub type Recovery { entries: Map<Int, Entry> = Map() }

pub fn Recovery.new() -> Recovery { Recovery {} }

// Keeps what had come of a packet when it was declared a gap.
pub fn Recovery.keep(edit self, sequence: Int, take held: Assembly) {
  @entries[sequence] = :kept(Kept { held })
}

// Takes a late fragment from the station with this index. Returns its packet if it's now whole.
pub fn Recovery.add(edit self, sender: Size, take late: LateFragment) -> Packet? {
  LateFragment { sequence, counter: packet_counter, fragment } = take late
  edit entry = @entries.get_or_insert(sequence, :kept(Kept { held: Assembly.new(fragment.count) }))
  if edit entry is :kept(kept) and kept.held.add(fragment) is :added {
    kept.late_senders.push(sender)
    if kept.held.is_whole() {
      return Packet { sequence, counter: packet_counter, payload: kept.held.payload() }
    }
  }

  none
}

// Notes that a whole packet has been written. Returns the sender of each of its late fragments.
pub fn Recovery.mark_recovered(edit self, sequence: Int) -> List<Size> {
  some(:kept(kept)) = @entries.put(sequence, :recovered) else panic("a packet is recovered once")
  kept.late_senders
}

// Returns what's left of the gaps that the merger declared.
pub fn Recovery.still_lost(self, declared: [Gap]) -> List<Gap> {
  known = @entries.keys().sorted()
  declared.flat_map(gap => @split(gap, known))
}

// `known` is the sequences of the entries, in order.
fn Recovery.split(self, gap: Gap, known: [Int]) -> List<Gap> {
  end = gap.sequence + gap.packets
  var parts = List<Gap>(), from = gap.sequence
  while from < end {
    match @entries.get(from) {
      some(:recovered) => from += 1
      some(:kept(kept)) => {
        parts.push(
          part_of(gap, from, 1, if kept.held.is_disputed { :disputed } else { :incomplete })
        )
        from += 1
      }
      none => {
        until = min(known.get(known.partition_point(sequence => sequence < from)) else end, end)
        parts.push(part_of(gap, from, until - from, gap.reason))
        from = until
      }
    }
  }

  parts
}

fn part_of(gap: Gap, sequence: Int, packets: Int, reason: GapReason) -> Gap {
  Gap { sequence, counter: counter.at(gap.counter + (sequence - gap.sequence)), packets, reason }
}
