// Chooses the lap of the counter that each frame belongs to, by the rules in NOTES.md.
part of merger

// These are numbers of packets, for choosing a station's lap.
const long_silence = 4096
const max_step_back = 1024
const small_step = 16

// A receiver's current run. Once it's restarted, its next good frame decides between the other two.
type Run = ordinary | restarted | replay(position: Int)

// A receiver's very first good frame, by which a replay is known.
data Opening { place: Int, fragment: Fragment }

// A frame goes to its usual place, unless it begins a replay, or that's a jump ahead and it's a
// copy from the lap before, which its station hasn't got past. The packet may really be a new one:
// see README.md.
fn Merger.place_of(self, station: Station, frame: Frame) -> Int {
  claim result.floor_mod(16384) == frame.counter

  // Whatever its payload, a packet within half the range of the newest is put where it belongs,
  // however often the counter has wrapped, if it's less than 15,360 past its station's position.
  // That's always so for a station that's at most 7168 behind.
  claim if @newest is some(newest) and station.replay_start(frame) is none {
    every packet in newest - 8192..min(newest + 8192, (station.position() else @first) + 15_360) {
      if packet.floor_mod(16384) == frame.counter { result == packet }
    }
  }

  spec usual = @usual_place(station, frame)
  spec is_from_lap_before = @newest is some(newest)
    and usual > newest + 16
    and @checksums.get((usual - 16384, frame.fragment.index)) == checksum(frame.fragment)
    and not (station.position() is some(position) and position > usual - 16384)
  claim result
    == (station.replay_start(frame) else if is_from_lap_before { usual - 16384 } else { usual })

  if station.replay_start(frame) is some(start) { return start }

  place = @usual_place(station, frame)
  lap_before = place - counter.range
  is_old_copy = place - (@newest else place) > small_step
    and (station.position() else lap_before) <= lap_before
    and @checksums.get((lap_before, frame.fragment.index)) == checksum(frame.fragment)

  if is_old_copy { lap_before } else { place }
}

// A counter is compared with the newest one. But the packets of a station that has fallen out of
// the window would then look new, and be written again, so it's compared with its own last one.
// The counters of a station that has missed a lap look the same, and only its payloads tell.
fn Merger.usual_place(self, station: Station, frame: Frame) -> Int {
  claim result.floor_mod(16384) == frame.counter

  // The comparison with the newest is overruled only when an earlier lap carries on from the
  // station's own stream. The packet may really be a new one: see README.md.
  spec previous = station.position() else @first
  claim if @newest is some(newest) {
    newest - 8192 <= result < newest + 8192
      or (result < newest - 8192 and station.may_step(result - previous, newest))
  }

  // Then it always is, unless the frame differs from what was heard in that lap.
  claim if @newest is some(newest) {
    every packet: Int {
      is_candidate = packet < newest - 8192
        and packet.floor_mod(16384) == frame.counter
        and station.may_step(packet - previous, newest)

      if is_candidate {
        (result == packet)
          == (not @differs(packet, frame.fragment)
            or station.may_conflict(packet, packet - previous, newest))
      }
    }
  }

  newest = @newest else return frame.counter
  last = station.position() else @first
  own_place = counter.place_near(last, frame.counter)
  step = own_place - last
  stays_behind = own_place < newest - counter.window
    and station.carries_on(step, newest)
    and (not @differs(own_place, frame.fragment)
      or station.is_lone_conflict(own_place, step, newest))

  if stays_behind { own_place } else { counter.place_near(newest, frame.counter) }
}

// Whether something else was taken as this fragment of the packet at `place`.
fn Merger.differs(self, place: Int, fragment: Fragment) -> Bool {
  claim result
    == (@checksums.has((place, fragment.index))
      and @checksums.get((place, fragment.index)) != checksum(fragment))

  @checksums.get((place, fragment.index)) is some(taken) and taken != checksum(fragment)
}

fn Station.was_heard_lately(self, newest: Int) -> Bool {
  @newest_when_heard is some(heard) and newest - heard < long_silence
}

// Whether a step of this many packets continues the station's stream. After a long silence it may
// have missed a lap, so it has to resume about where it stopped, as it does when a stalled link
// delivers its backlog.
fn Station.carries_on(self, step: Int, newest: Int) -> Bool {
  if @was_heard_lately(newest) { step >= -max_step_back } else { step.abs() <= small_step }
}

// Whether a conflict at this place would be one odd packet in an unbroken stream. Any other shows
// that the station isn't in this lap.
fn Station.is_lone_conflict(self, place: Int, step: Int, newest: Int) -> Bool {
  follows_another = @last_conflict is some(other) and 0 < (place - other).abs() <= small_step
  @was_heard_lately(newest) and step.abs() <= small_step and not follows_another
}

// The same two rules for claims, in the numbers that NOTES.md gives.
spec fn Station.may_step(self, step: Int, newest: Int) -> Bool {
  was_heard_lately = @newest_when_heard is some(heard) and newest - heard < 4096
  -16 <= step <= 16 or (was_heard_lately and -1024 <= step < 8192)
}

spec fn Station.may_conflict(self, place: Int, step: Int, newest: Int) -> Bool {
  @newest_when_heard is some(heard)
    and newest - heard < 4096
    and -16 <= step <= 16
    and not (@last_conflict is some(other) and other != place and -16 <= place - other <= 16)
}

// Where its stream has got to, for choosing a lap. Gaps and timeouts go by `furthest`.
fn Station.position(self) -> Int? {
  if @run is :replay(position) { position } else { @furthest }
}

// If this frame begins a replay, returns the place that it had the first time.
fn Station.replay_start(self, frame: Frame) -> Int? {
  opening = try @opening
  is_same = counter.at(opening.place) == frame.counter and opening.fragment == frame.fragment
  if @run is :restarted and is_same { opening.place } else { none }
}

// Notes a good frame, where it was put, and the newest place now that it has come.
fn Station.advance(edit self, frame: Frame, place: Int, newest: Int) {
  @run = match @run {
    :ordinary => :ordinary
    :restarted => if @replay_start(frame) is none { :ordinary } else { :replay(place) }
    :replay(position) => :replay(max(position, place))
  }

  @furthest = max(@furthest else place, place)
  @newest_when_heard = newest
  if @opening is none { @opening = Opening { place, fragment: frame.fragment } }
}

// Notes that a station's next frames are from a new run of its receiver.
pub fn Merger.restart(edit self, sender: Size) {
  require sender < @stations.size
  claim identical(self, Merger { ..old self, stations: @stations })
  claim @stations
    == (old @stations).with_item_at(sender, Station { ..(old @stations)[sender], run: :restarted })

  @stations[sender].run = :restarted
}
