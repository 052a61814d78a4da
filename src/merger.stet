// Merges the stations' frames, and settles each packet in turn as whole or as a gap. It uses no
// ports, so its rules can be proved. Packets are kept by their place (see counter.stet).
//
// One part chooses each frame's place, and the other says which stations a gap has to wait for.
part merger/laps, merger/timeouts

import xxh
import ./assembly { Assembly }
import ./counter { Counter }
import ./frame { Fragment, Frame }

// A `sequence` numbers the pass's packets from 0, gaps included, and doesn't wrap.
pub data Packet { sequence: Int, counter: Counter, payload: List<u8> }
pub data Gap { sequence: Int, counter: Counter, packets: Int, reason: GapReason }
pub type GapReason = missing | incomplete | disputed

// A gap comes with whatever had come of its packet.
pub type Settled = packet(Packet) | gap(Gap, held: Assembly?)

// What became of a good frame. It's late if its packet is behind the newest.
pub table Arrival | is_late: Bool {
  first           | false  // a new fragment
  fill_in         | true
  duplicate       | false  // a fragment that had come already
  late_copy       | true
  too_late        | true   // its packet was declared a gap, or is from before the first
  conflict        | false  // its count or its payload differs from an earlier frame's
}

// A frame that's too late is handed back. Its sequence is negative if it's from before the first.
pub data Receipt { arrival: Arrival, late: LateFragment? = none }
pub data LateFragment { sequence: Int, counter: Counter, fragment: Fragment }

data Station {
  furthest: Int? = none,  // The furthest place that it has sent a good frame of.

  // These are for choosing its lap.
  run: Run = :ordinary,
  opening: Opening? = none,
  newest_when_heard: Int? = none,  // The newest place, as of its last good frame.
  last_conflict: Int? = none,      // The place of its latest frame that was a conflict.

  // These are for timing it.
  state: State = :live,
  // Since when it has been both silent and behind the newest packet. Silence alone doesn't count,
  // or a pause in the downlink would time out the slower stations just before they're needed.
  awaited_since: Duration? = none,
}

// Covers the count and the payload. It isn't a CRC, since a payload may end with its own, and all
// such payloads of one length would then look alike.
fn checksum(fragment: Fragment) -> u64 { xxh.xxh64(fragment.payload, seed: fragment.count) }

pub type Merger {
  timeout: Duration,
  stations: List<Station>,
  // The places from `first` up to `next` are settled. A slower station may begin further back, so
  // both can move back while they're equal.
  first: Int = 0,
  next: Int = 0,
  newest: Int? = none,
  pending: Map<Int, Assembly> = Map(),
  // Of every fragment that was taken, by its place and index. These outlast their packets.
  checksums: Map<(Int, u16), u64> = Map(),
  pub readonly gaps: List<Gap> = [],
  // Only proofs keep this: every packet that `settle_next` has returned.
  pub readonly packets: ProofOnly<List<Packet>> = proof_only([]),
}
  claim @first <= @next
  claim if @newest is some(newest) { @next <= newest + 1 } else { @first == @next }
  claim every place, _ in @pending { @newest is some(newest) and @next <= place <= newest }

  // A fragment that was taken is held until its packet is settled.
  claim every key, _ in @checksums {
    (place, index) = key
    @first <= place
      and (place < @next or (@pending.get(place) is some(held) and held.fragments.has(index)))
  }

  // The gaps are in order, don't overlap, and are among what's settled.
  claim every gap in @gaps {
    0 <= gap.sequence < gap.sequence + gap.packets <= @next - @first
      and gap.counter == (@first + gap.sequence).floor_mod(16384)
  }

  claim every later, gap in @gaps {
    every earlier in 0..later {
      @gaps[earlier].sequence + @gaps[earlier].packets <= gap.sequence
    }
  }

  claim every station in @stations {
    if station.furthest is some(furthest) {
      @newest is some(newest) and furthest <= newest and (@first < @next or @first <= furthest)
    }
  }

  // A replay goes back, and never ahead of where its station has been.
  claim every station in @stations {
    if station.opening is some(opening) {
      station.furthest is some(furthest) and opening.place <= furthest
    }
  }

  claim every station in @stations {
    if station.run is :replay(position) {
      station.furthest is some(furthest) and position <= furthest
    }
  }

  // No station that's behind is waited for without a time limit, and no other has its time run.
  claim every station in @stations {
    (station.awaited_since is not none)
      == (@newest is some(newest) and (station.furthest is none or station.furthest != newest))
  }

pub fn Merger.new(station_count: Size, timeout: Duration) -> Merger {
  claim result.settled_count() == 0 and result.newest is none and result.timeout == timeout
  claim result.gaps.is_empty()
    and result.packets.is_empty()
    and result.pending.is_empty()
    and result.stations.size == station_count
  claim every station in result.stations { station.state is :live }

  Merger { timeout, stations: List.filled(station_count, Station {}) }
}

pub fn Merger.settled_count(self) -> Int { @next - @first }

// The number of packets from the first to the newest.
pub spec fn Merger.span(self) -> Int {
  if @newest is some(newest) { newest - @first + 1 } else { 0 }
}

pub spec fn Merger.counter_of(self, sequence: Int) -> Int { (@first + sequence).floor_mod(16384) }

pub spec fn Merger.has_ended(self, sender: Int) -> Bool {
  @stations.get(sender) is some(station) and station.state is :ended
}

pub spec fn Merger.all_have_ended(self) -> Bool {
  every sender in 0..@stations.size { @has_ended(sender) }
}

pub spec fn is_in_gap(gaps: [Gap], sequence: Int) -> Bool {
  any gap in gaps { gap.sequence <= sequence < gap.sequence + gap.packets }
}

// Whether the packet is in a gap, or comes before a first one that's settled.
pub spec fn Merger.has_given_up_on(self, sequence: Int) -> Bool {
  @settled_count() > 0 and (sequence < 0 or is_in_gap(@gaps, sequence))
}

// Takes a frame from the station with this index.
pub fn Merger.accept(edit self, sender: Size, take frame: Frame, now: Duration) -> Receipt {
  require sender < @stations.size

  spec was = (old @stations)[sender]
  spec sent = old frame.fragment

  // The frame's place. It goes where `place_of` says, which is never another counter's packet.
  spec target = old @place_of(@stations[sender], frame)
  spec begins_replay = was.run is :restarted
    and was.opening is some(opening)
    and opening.place.floor_mod(16384) == old frame.counter
    and opening.fragment == sent
  claim target.floor_mod(16384) == old frame.counter
  claim if begins_replay { was.opening?.place == target and @newest == old @newest }

  // However far behind a station is, its next packets aren't taken for those of a later lap, unless
  // they differ from what was heard in its own.
  claim if was.position() is some(before) and old @newest is some(newest) and not begins_replay {
    forward = (old frame.counter - before).floor_mod(16384)
    was_heard_lately = was.newest_when_heard is some(heard) and newest - heard < 4096
    fits = before + forward <= newest and not old @differs(before + forward, frame.fragment)
    if (forward <= 16 or (was_heard_lately and forward < 8192)) and fits {
      @stations[sender].position() == before + forward and @newest == newest
    }
  }

  // The newest packet. It moves only for a counter that's less than half the range ahead of it.
  // Then it always does, unless that counter carries on from where a station that's far behind had
  // got to, or begins a replay.
  claim @newest == max((old @newest) else target, target)
  claim if old @newest is some(before) {
    forward = (old frame.counter - before).floor_mod(16384)
    is_far_behind = (was.position() else old @first) < before - 7168
    @newest == (if forward < 8192 { before + forward } else { before })
      or ((is_far_behind or begins_replay) and @newest == before)
  }

  // A copy of a fragment never moves it on by more than 16, to the next lap's, unless its station
  // has been past it.
  claim if old @newest is some(before) and @newest is some(after) and after > before + 16 {
    (old @checksums).get((after - 16384, sent.index)) != checksum(sent)
      or (was.position() is some(position) and position > after - 16384)
  }

  // The sender's record, for choosing its next lap. Its receiver's very first frame is kept. A
  // replay goes back to that, and any other run's position is its station's furthest place.
  claim @stations[sender].furthest == max(was.furthest else target, target)
  claim @stations[sender].opening == (was.opening else Opening { place: target, fragment: sent })
  claim @stations[sender].run is not :restarted
  claim (@stations[sender].run is :replay(_)) == (begins_replay or was.run is :replay(_))
  claim @stations[sender].position()
    == if begins_replay { target } else { max(was.position() else target, target) }
  claim @stations[sender].newest_when_heard == @newest
  claim @stations[sender].last_conflict
    == if result.arrival is :conflict { some(target) } else { was.last_conflict }

  // The timers. The sender is live, with its full time again. No other station is moved on. Its
  // timer may start now, but one that's running is left alone.
  claim @timeout == old @timeout
  claim @stations.size == old @stations.size and @stations[sender].state is :live
  claim @stations[sender].awaited_since is none or @stations[sender].awaited_since == now
  claim every index, station in @stations {
    before = (old @stations)[index]
    index == sender
      or station == before
      or (before.awaited_since is none and station == Station { ..before, awaited_since: now })
  }

  // What's settled. It stays so, and until there's any, the pass begins at the earliest packet of
  // any station.
  claim @settled_count() == old @settled_count() and @gaps == old @gaps
  claim @packets == old @packets
  claim if old @settled_count() > 0 { @next == old @next }
  claim if old @settled_count() == 0 {
    @first == if (old @newest) is none { target } else { min(old @first, target) }
  }

  // The receipt. A new fragment of an unsettled packet is always taken, unless its count differs.
  spec had = (old @pending).get(target)
  spec is_settled = old (@settled_count() > 0 and target < @next)
  spec has_other_count = had is some(held) and held.count != sent.count
  spec earlier = if had is some(held) { held.fragments.get(sent.index) } else { none }
  claim (result.arrival is :first | :fill_in)
    == not (is_settled or has_other_count or earlier is not none)

  // A frame that goes where its fragment was already taken adds nothing, so it isn't written again.
  claim if (old @checksums).has((target, sent.index)) {
    @newest == old @newest and result.arrival is not :first | :fill_in
  }

  // One that isn't taken is too late, a conflict or a copy, for the reasons that README.md gives.
  claim (result.arrival is :too_late)
    == (is_settled and (target < @first or is_in_gap(@gaps, target - @first)))
  claim (result.arrival is :conflict)
    == if is_settled {
      result.arrival is not :too_late and @checksums.get((target, sent.index)) != checksum(sent)
    } else {
      has_other_count or (earlier is not none and earlier != sent)
    }

  claim if result.arrival is not :too_late | :conflict {
    (result.arrival is :fill_in | :late_copy) == (@newest != target)
  }

  // Exactly the frames that are too late are handed back, unchanged.
  claim (result.late is not none) == (result.arrival is :too_late)
  claim if result.late is some(late) {
    late.sequence == target - @first and late.counter == old frame.counter and late.fragment == sent
  }

  // What's held. A fragment that's taken joins its own packet, and no other.
  claim if result.arrival is :first | :fill_in {
    @pending.get(target) is some(held) and held.fragments.get(sent.index) == sent
  }

  claim every place: Int {
    place == target or identical(@pending.get(place), (old @pending).get(place))
  }

  // Its checksum is kept, and no other is touched.
  claim every key: (Int, u16) {
    is_new = result.arrival is :first | :fill_in and key == (target, sent.index)
    @checksums.get(key) == if is_new { some(checksum(sent)) } else { (old @checksums).get(key) }
  }

  // Only another count puts a packet in dispute, and only before the packet is whole.
  claim if @pending.get(target) is some(held) {
    held.is_disputed
      == (had is some(before)
        and (before.is_disputed or (has_other_count and not before.is_whole())))
  }

  // Nothing is held that wasn't sent, and nothing that was held is lost.
  claim if @pending.get(target) is some(held) {
    every index, fragment in held.fragments {
      fragment == sent or (had is some(before) and before.fragments.get(index) == fragment)
    }
  }

  claim every place, before in old @pending {
    @pending.get(place) is some(held)
      and every index, fragment in before.fragments { held.fragments.get(index) == fragment }
  }

  place = @place_of(@stations[sender], frame)
  is_late = @newest is some(newest) and place < newest
  if @first == @next and (@newest is none or place < @first) {
    @first = place
    @next = place
  }

  newest_place = max(@newest else place, place)
  @newest = newest_place
  @stations[sender].advance(frame, place, newest_place)
  @stations[sender].reset_timer()
  for edit station in @stations { station.start_timer_if_behind(newest_place, now) }

  key = (place, frame.fragment.index)
  sum = checksum(frame.fragment)
  fit: assembly.Fit = if place >= @next {
    @pending.get_or_insert(place, Assembly.new(frame.fragment.count)).add(frame.fragment)
  } else if @was_written(place) {
    if @checksums.get(key) == sum { :duplicate } else { :conflict }
  } else {
    late = LateFragment {
      sequence: place - @first,
      counter: frame.counter,
      fragment: frame.fragment,
    }

    return Receipt { arrival: :too_late, late }
  }

  // This step keeps the proof that nothing is held that wasn't sent from needing a long search.
  prove if @pending.get(place) is some(held) {
    every index, fragment in held.fragments {
      (fit is :added and index == sent.index and fragment == sent)
        or (had is some(before) and before.fragments.get(index) == fragment)
    }
  }

  if fit is :added { @checksums[key] = sum }
  if fit is :conflict { @stations[sender].last_conflict = place }

  arrival: Arrival = match fit {
    :added => if is_late { :fill_in } else { :first }
    :duplicate => if is_late { :late_copy } else { :duplicate }
    :conflict => :conflict
  }

  Receipt { arrival }
}

fn Merger.was_written(self, place: Int) -> Bool {
  claim result == (place >= @first and not is_in_gap(@gaps, place - @first))

  sequence = place - @first
  earlier_gaps = @gaps[..@gaps.partition_point(gap => gap.sequence <= sequence)]
  sequence >= if earlier_gaps.last() is some(gap) { gap.sequence + gap.packets } else { 0 }
}

spec fn Merger.has_whole(self, place: Int) -> Bool {
  @pending.get(place) is some(held) and held.is_whole()
}

spec fn Merger.could_still_get(self, place: Int) -> Bool {
  any station in @stations {
    station.state is :live and not (station.furthest is some(furthest) and furthest > place)
  }
}

spec fn Merger.is_all_settled(self) -> Bool { @newest is none or @newest == @next - 1 }

// The only reasons to hold a packet or a gap back.
pub spec fn Merger.has_to_wait(self) -> Bool {
  awaits_a_first_frame = any station in @stations {
    station.state is :live and station.furthest is none
  }

  @is_all_settled()
    or (@first == @next and awaits_a_first_frame)
    or (not @has_whole(@next) and @could_still_get(@next))
}

// Settles the next packet, or a run of missing ones. Returns none if that has to wait. Call it
// until then, after each change.
pub fn Merger.settle_next(edit self) -> Settled? {
  claim @first == old @first and @newest == old @newest and @stations == old @stations
  claim @timeout == old @timeout and identical(@checksums, old @checksums)
  claim (result is none) == old @has_to_wait()
  claim if result is none { identical(self, old self) }

  // Each result takes up where the last left off, so none is repeated, skipped or out of order.
  claim if result is some(:packet(packet)) {
    packet.sequence == old @settled_count()
      and @settled_count() == packet.sequence + 1
      and packet.counter == (old @next).floor_mod(16384)
      and @gaps == old @gaps
  }

  claim if result is some(:gap(gap, _)) {
    gap.sequence == old @settled_count()
      and @settled_count() == gap.sequence + gap.packets
      and gap.counter == (old @next).floor_mod(16384)
      and gap.packets > 0
      and @gaps == old @gaps + [gap]
  }

  claim @packets
    == if result is some(:packet(packet)) { old @packets + [packet] } else { old @packets }

  // A packet is all of its fragments, in order.
  claim if result is some(:packet(packet)) {
    (old @pending).get(old @next) is some(held)
      and held.is_whole()
      and packet.payload == assembly.joined(held.fragments, held.count)
  }

  // A gap has no whole packet in it, and every live station has gone past all of it.
  claim if result is some(:gap(_, _)) {
    every place in old @next..@next { not (old self).has_whole(place) }
  }

  claim if result is some(:gap(_, _)) {
    every station in @stations {
      station.state is not :live or (station.furthest is some(furthest) and furthest >= @next)
    }
  }

  // A gap gives its reason. It's one packet of which something came, or as long a run of missing
  // ones as can be declared.
  claim if result is some(:gap(gap, _)) {
    match (old @pending).get(old @next) {
      some(held) => gap.packets == 1
        and gap.reason == if held.is_disputed { :disputed } else { :incomplete }
      none => gap.reason is :missing
        and (@is_all_settled() or @pending.has(@next) or @could_still_get(@next))
        and every place in old @next..@next { not (old @pending).has(place) }
    }
  }

  claim if result is some(:gap(_, held)) { identical(held, (old @pending).get(old @next)) }

  // Once the pass has begun, a whole packet waits only for those before it.
  claim if old (@settled_count() > 0 and @has_whole(@next)) { result is some(:packet(_)) }

  // No later packet is touched, and none is left behind once the stations have ended.
  claim every place: Int {
    place < @next or identical(@pending.get(place), (old @pending).get(place))
  }

  claim if result is none and every station in @stations { station.state is not :live } {
    @is_all_settled() and every place: Int { not @pending.has(place) }
  }

  newest = try @newest
  if @next > newest { return none }

  // The pass begins once no station can bring anything earlier.
  if @first == @next and not @all_are_done_with(@first - 1) { return none }

  place = @next
  sequence = @settled_count()
  if @pending.get(place) is some(held) and held.is_whole() {
    packet = Packet { sequence, counter: counter.at(place), payload: held.payload() }
    @pending.swap_remove(place)
    @next += 1
    @packets = proof_only(@packets + [packet])
    return :packet(packet)
  }

  if not @all_are_done_with(place) { return none }
  reason: GapReason = match @pending.get(place) {
    none => :missing
    some(held) => if held.is_disputed { :disputed } else { :incomplete }
  }

  var end = place + 1
  while reason is :missing and end <= newest and not @pending.has(end) and @all_are_done_with(end) {
    end += 1
  }

  gap = Gap { sequence, counter: counter.at(place), packets: end - place, reason }
  @next = end
  @gaps.push(gap)
  :gap(gap, @pending.swap_remove(place))
}
