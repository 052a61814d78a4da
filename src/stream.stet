// Cuts one receiver's output into frames, however it's split into chunks.
import ./frame { Damage, Frame }

// `held` says that a good frame of the station has just come, but has to wait, since it could be
// the payload of an unfinished one.
pub type Item = good(Frame) | corrupt(Damage) | held

type State =
  | at_frame
  // The unread bytes begin with all of a corrupt frame, which has been reported. What follows it
  // will show whether it's complete.
  | at_corrupt(length: Size)
  // The bytes up to the next marker belong to a corrupt frame.
  | searching

pub type Reader {
  // The id in the first good frame, which all the others have to have too.
  pub readonly station: u16? = none,
  unread: List<u8> = [],
  state: State = :at_frame,
}

pub fn Reader.new() -> Reader { Reader {} }

// Returns the frames that this chunk completes.
pub fn Reader.add(edit self, chunk: [u8]) -> List<Item> {
  @unread.extend(chunk)
  var items = @take_frames(has_ended: false)
  if @has_just_held_a_frame(new_bytes: chunk.size) { items.push(:held) }
  items
}

fn Reader.has_just_held_a_frame(self, new_bytes: Size) -> Bool {
  old_bytes = @unread.size - new_bytes
  was_ever_unfinished = @state is :at_frame or old_bytes > 0

  // Until the receiver has an id, it's taken from the unfinished frame's header, which is sound.
  stated = frame.stated_station(@unread) else return false
  station = @station else stated
  was_ever_unfinished and holds_good_frame(@unread, old_bytes, found => found.station == station)
}

// Returns what's left at the end of the stream. A frame that was cut short may hide whole ones.
// Only the station id carries over to the stream of the receiver's next run.
pub fn Reader.finish(edit self) -> List<Item> {
  items = @take_frames(has_ended: true)
  self = Reader { station: @station }
  items
}

fn Reader.take_frames(edit self, has_ended: Bool) -> List<Item> {
  var items = List<Item>(), at = 0
  while at < @unread.size {
    if @state is :at_corrupt(length) {
      // Unless it's complete, bytes may have been lost, so the next frame can begin inside it.
      at += if (is_complete(@unread[at..], length, has_ended) else break) { length } else { 1 }
      @state = :searching
    }

    if @state is :searching {
      skipped = @unread[at..].find_bytes(frame.marker) else {
        at = max(at, @unread.size - (frame.marker.size - 1))  // A marker may have begun.
        break
      }

      at += skipped
      @state = :at_frame
    }

    match take frame.decode(@unread[at..]) {
      :good(found, length) => {
        items.push(@check_station(found))
        at += length
      }
      :corrupt(:cut_short) if not has_ended => break
      :corrupt(damage) => {
        items.push(:corrupt(damage))
        if damage is :bad_check | :bad_counter | :bad_index {  // Its header's check value matches.
          @state = :at_corrupt(frame.stated_length(@unread[at..]) else panic("it has a header"))
        } else {
          at += 1
          @state = :searching
        }
      }
    }
  }

  @unread.remove_range(0, at)
  items
}

fn Reader.check_station(edit self, take found: Frame) -> Item {
  if @station is none { @station = found.station }
  if @station == found.station { :good(found) } else { :corrupt(:other_station) }
}

// Whether the corrupt frame at the start of `bytes` kept its length, so that all that's inside it
// is its own. Returns none if that depends on bytes that are still to come.
fn is_complete(bytes: [u8], length: Size, has_ended: Bool) -> Bool? {
  next = bytes[length..].first_items(frame.marker.size)
  if not frame.marker.starts_with(next) { return false }

  // A frame in the payload would end before the check value. So this one took the place of its end.
  if holds_good_frame(bytes[..length], length - 1, _ => true) { return false }

  if next == frame.marker { true } else if has_ended { next.is_empty() } else { none }
}

// Whether a wanted good frame begins after the first byte, and ends beyond this offset.
fn holds_good_frame(bytes: [u8], ending_after: Int, is_wanted: fn(Frame) -> Bool) -> Bool {
  var at = 0
  while bytes[at + 1..].find_bytes(frame.marker) is some(skipped) {
    at += 1 + skipped
    ends_there = frame.stated_length(bytes[at..]) is some(length) and at + length > ending_after
    if ends_there and frame.decode(bytes[at..]) is :good(found, _) and is_wanted(found) {
      return true
    }
  }

  false
}
