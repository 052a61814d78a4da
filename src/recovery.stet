// Collects the packets that the merger has given up on, in case late frames make them whole. It
// uses no ports, and the merger never hears from it. Packets are kept by their sequence.
import ./assembly { Assembly }
import ./counter
import ./merger { Gap, GapReason, LateFragment, Packet, is_in_gap }

// `late_senders` has a station's index for each fragment that it added late.
data Kept { held: Assembly, late_senders: List<Size> = [] }
type Entry = kept(Kept) | recovered

pub type Recovery {
  entries: Map<Int, Entry> = Map(),
  // Only proofs keep this: every packet that has been recovered.
  pub readonly packets: ProofOnly<List<Packet>> = proof_only([]),
}
  // No packet is recovered twice.
  claim every sequence: Int {
    @packets.count(packet => packet.sequence == sequence) == Int(@has_recovered(sequence))
  }

pub fn Recovery.new() -> Recovery {
  claim result.is_empty() and result.packets.is_empty()

  Recovery {}
}

pub spec fn Recovery.knows(self, sequence: Int) -> Bool { @entries.has(sequence) }

pub spec fn Recovery.is_empty(self) -> Bool {
  every sequence: Int { not @knows(sequence) }
}

pub spec fn Recovery.has_recovered(self, sequence: Int) -> Bool {
  @entries.get(sequence) is some(:recovered)
}

pub spec fn Recovery.held(self, sequence: Int) -> Assembly? {
  if @entries.get(sequence) is some(:kept(kept)) { kept.held } else { none }
}

pub spec fn Recovery.holds_whole(self, sequence: Int) -> Bool {
  @held(sequence) is some(held) and held.is_whole()
}

// Whether the packet is all of the fragments that are kept for it, in order.
spec fn Recovery.holds(self, packet: Packet) -> Bool {
  @held(packet.sequence) is some(held)
    and held.is_whole()
    and packet.payload == assembly.joined(held.fragments, held.count)
}

spec fn Recovery.differs_only_at(self, before: Recovery, sequence: Int) -> Bool {
  every other: Int {
    other == sequence or identical(@entries.get(other), before.entries.get(other))
  }
}

pub spec fn Recovery.recovered_in(self, from: Int, until: Int) -> Int {
  @packets.count(packet => from <= packet.sequence < until)
}

proof fn counts_add_up(packets: [Packet], from: Int, middle: Int, until: Int) {
  require from <= middle <= until
  claim packets.count(packet => from <= packet.sequence < until)
    == packets.count(packet => from <= packet.sequence < middle)
      + packets.count(packet => middle <= packet.sequence < until)
}

// Keeps what had come of a packet when it was declared a gap.
pub fn Recovery.keep(edit self, sequence: Int, take held: Assembly) {
  proved require not @knows(sequence)
  claim identical(@held(sequence), some(old held))
  claim @differs_only_at(old self, sequence) and @packets == old @packets

  @entries[sequence] = :kept(Kept { held })
}

// Takes a late fragment from the station with this index. Returns its packet if it's now whole.
pub fn Recovery.add(edit self, sender: Size, take late: LateFragment) -> Packet? {
  spec at = old late.sequence
  spec sent = old late.fragment
  spec had = (old self).held(at)
  claim @differs_only_at(old self, at) and @packets == old @packets
  claim @has_recovered(at) == old @has_recovered(at)

  // Until its packet is recovered, a fragment is kept if it's new and its count agrees. Nothing
  // else is added or lost, and another count before the packet is whole puts it in dispute.
  claim if not @has_recovered(at) {
    @held(at) is some(held)
      and held.count == (if had is some(before) { before.count } else { sent.count })
      and held.is_disputed
        == (had is some(before)
          and (before.is_disputed or (before.count != sent.count and not before.is_whole())))
  }

  claim if @held(at) is some(held) {
    every index: Int {
      earlier = if had is some(before) { before.fragments.get(index) } else { none }
      is_new = earlier is none and index == sent.index and sent.count == held.count
      held.fragments.get(index) == if is_new { some(sent) } else { earlier }
    }
  }

  claim (result is not none) == (@holds_whole(at) and not old @holds_whole(at))
  claim if result is some(packet) {
    packet.sequence == at and packet.counter == old late.counter and @holds(packet)
  }

  LateFragment { sequence, counter: packet_counter, fragment } = take late
  edit entry = @entries.get_or_insert(sequence, :kept(Kept { held: Assembly.new(fragment.count) }))
  if edit entry is :kept(kept) and kept.held.add(fragment) is :added {
    kept.late_senders.push(sender)
    if kept.held.is_whole() {
      return Packet { sequence, counter: packet_counter, payload: kept.held.payload() }
    }
  }

  none
}

// Notes that a whole packet has been written. Returns the sender of each of its late fragments.
pub fn Recovery.mark_recovered(edit self, packet: Packet) -> List<Size> {
  proved require @holds(packet)
  claim @has_recovered(packet.sequence) and @differs_only_at(old self, packet.sequence)
  claim @packets == old @packets + [packet]

  some(:kept(kept)) = @entries.put(packet.sequence, :recovered) else panic("the packet is kept")
  @packets = proof_only(@packets + [packet])
  kept.late_senders
}

pub spec fn are_in_order(gaps: [Gap]) -> Bool {
  every later, gap in gaps {
    gap.packets > 0 and every earlier in 0..later {
      gaps[earlier].sequence + gaps[earlier].packets <= gap.sequence
    }
  }
}

// Whether `part` is a run of the declared gap's packets of which nothing is kept, or else a single
// one that's kept, with the right reason.
pub spec fn Recovery.is_part_of(self, part: Gap, declared: Gap) -> Bool {
  end = part.sequence + part.packets
  declared.sequence <= part.sequence < end <= declared.sequence + declared.packets
    and part.counter == (declared.counter + part.sequence - declared.sequence).floor_mod(16384)
    and match @held(part.sequence) {
      some(held) => part.packets == 1
        and part.reason == if held.is_disputed { :disputed } else { :incomplete }
      none => part.reason == declared.reason
        and every sequence in part.sequence..end { not @knows(sequence) }
    }
}

// Returns what's left of the gaps that the merger declared.
pub fn Recovery.still_lost(self, declared: [Gap]) -> List<Gap> {
  proved require are_in_order(declared)
  claim are_in_order(result)
  claim every part in result {
    any gap in declared { @is_part_of(part, gap) }
  }

  claim every sequence: Int {
    is_in_gap(result, sequence) == (is_in_gap(declared, sequence) and not @has_recovered(sequence))
  }

  claim result.sum(gap => gap.packets)
      + @packets.count(packet => is_in_gap(declared, packet.sequence))
    == declared.sum(gap => gap.packets)
  claim if @is_empty() { result == declared }

  known = @entries.keys().sorted()
  var lost = List<Gap>()
  for at, gap in declared {
    invariant every part in lost {
      any done in declared[..at] { @is_part_of(part, done) }
    }

    invariant every sequence: Int {
      is_in_gap(lost, sequence)
        == (is_in_gap(declared[..at], sequence) and not @has_recovered(sequence))
    }

    invariant lost.sum(part => part.packets)
        + @packets.count(packet => is_in_gap(declared[..at], packet.sequence))
      == declared[..at].sum(done => done.packets)

    lost.append(@split(gap, known))
  }

  lost
}

// `known` is the sequences of the entries, in order.
fn Recovery.split(self, gap: Gap, known: [Int]) -> List<Gap> {
  proved require gap.packets > 0, known.is_sorted()
  proved require every sequence: Int { known.has(sequence) == @knows(sequence) }
  claim are_in_order(result) and every part in result { @is_part_of(part, gap) }
  claim every sequence: Int {
    is_in_gap(result, sequence)
      == (gap.sequence <= sequence < gap.sequence + gap.packets and not @has_recovered(sequence))
  }

  claim result.sum(part => part.packets) + @recovered_in(gap.sequence, gap.sequence + gap.packets)
    == gap.packets
  claim if @is_empty() { result == [gap] }

  end = gap.sequence + gap.packets
  var parts = List<Gap>(), from = gap.sequence
  while from < end {
    invariant gap.sequence <= from <= end and are_in_order(parts)
    invariant every part in parts {
      @is_part_of(part, gap) and part.sequence + part.packets <= from
    }

    invariant every sequence: Int {
      is_in_gap(parts, sequence)
        == (gap.sequence <= sequence < from and not @has_recovered(sequence))
    }

    invariant parts.sum(part => part.packets) + @recovered_in(gap.sequence, from)
      == from - gap.sequence
    invariant if @is_empty() {
      if from == gap.sequence { parts.is_empty() } else { from == end and parts == [gap] }
    }

    proof counts_add_up(@packets, gap.sequence, from, from + 1)
    prove @recovered_in(from, from + 1) == Int(@has_recovered(from)) by {
      count_same(
        @packets,
        packet => from <= packet.sequence < from + 1,
        packet => packet.sequence == from,
      )
    }

    match @entries.get(from) {
      some(:recovered) => from += 1
      some(:kept(kept)) => {
        parts.push(
          part_of(gap, from, 1, if kept.held.is_disputed { :disputed } else { :incomplete })
        )
        from += 1
      }
      none => {
        until = min(known.get(known.partition_point(sequence => sequence < from)) else end, end)
        proof counts_add_up(@packets, gap.sequence, from, until)
        prove every packet in @packets { @has_recovered(packet.sequence) }
        prove @recovered_in(from, until) == 0
        parts.push(part_of(gap, from, until - from, gap.reason))
        from = until
      }
    }
  }

  parts
}

fn part_of(gap: Gap, sequence: Int, packets: Int, reason: GapReason) -> Gap {
  Gap { sequence, counter: counter.at(gap.counter + (sequence - gap.sequence)), packets, reason }
}
