// Cuts one receiver's output into frames, however it's split into chunks.
import ./frame { Damage, Frame }

// `waiting` says that a good frame of the station has just come, but has to wait, since it could be
// the payload of an unfinished one.
pub type Item = good(Frame) | corrupt(Damage) | waiting

type State =
  | at_frame
  // The unread bytes begin with all of a corrupt frame, which has been reported. What follows it
  // will show whether it's complete.
  | at_corrupt(length: Size)
  // The bytes up to the next marker belong to a corrupt frame.
  | searching

pub type Reader {
  // The id in the first good frame, which all the others have to have too.
  pub readonly station: u16? = none,
  unread: List<u8> = [],
  state: State = :at_frame,
}

pub fn Reader.new() -> Reader { Reader {} }

// Returns the frames that this chunk completes.
pub fn Reader.add(edit self, chunk: [u8]) -> List<Item> {
  @unread.extend(chunk)
  var items = @take_frames(has_ended: false)
  if @has_new_waiting_frame(chunk.size) { items.push(:waiting) }
  items
}

// Whether the latest chunk brought the end of a good frame of the station, inside an unfinished
// one.
fn Reader.has_new_waiting_frame(self, chunk_size: Size) -> Bool {
  // The chunk ends the unread bytes, and is all of them if its own start has been read.
  chunk_start = @unread.size - min(chunk_size, @unread.size)

  // A corrupt frame that came whole in this chunk was never unfinished, so nothing waited in it.
  if @state is :at_corrupt(_) and chunk_start == 0 { return false }

  // Until the receiver has an id, it's taken from the unfinished frame's header, which is sound.
  stated = frame.stated_station(@unread) else return false
  has_good_frame_of(@station else stated, @unread, ending_after: chunk_start)
}

// Returns what's left at the end of the stream. A frame that was cut short may hide whole ones.
// Only the station id carries over to the stream of the receiver's next run.
pub fn Reader.finish(edit self) -> List<Item> {
  items = @take_frames(has_ended: true)
  self = Reader { station: @station }
  items
}

fn Reader.take_frames(edit self, has_ended: Bool) -> List<Item> {
  var items = List<Item>(), at = 0
  while at < @unread.size {
    if @state is :at_corrupt(length) {
      kept_its_length = is_complete(@unread[at..], length, has_ended) else break

      // If bytes may have been lost, the next frame can begin inside it.
      at += if kept_its_length { length } else { 1 }
      @state = :searching
    }

    if @state is :searching {
      skipped = @unread[at..].find_bytes(frame.marker) else {
        at = max(at, @unread.size - (frame.marker.size - 1))  // A marker may have begun.
        break
      }

      at += skipped
      @state = :at_frame
    }

    match take frame.decode(@unread[at..]) {
      :good(found, length) => {
        items.push(@check_station(found))
        at += length
      }
      :corrupt(:cut_short) if not has_ended => break
      :corrupt(damage) => {
        items.push(:corrupt(damage))
        if damage.has_sound_length {
          @state = :at_corrupt(frame.stated_length(@unread[at..]) else panic("it has a header"))
        } else {
          at += 1
          @state = :searching
        }
      }
    }
  }

  @unread.remove_range(0, at)
  items
}

fn Reader.check_station(edit self, take found: Frame) -> Item {
  if @station is none { @station = found.station }
  if @station == found.station { :good(found) } else { :corrupt(:other_station) }
}

// Whether the corrupt frame at the start of `bytes` kept its length, so that all that's inside it
// is its own. Returns none if that depends on bytes that are still to come.
fn is_complete(bytes: [u8], length: Size, has_ended: Bool) -> Bool? {
  next = bytes[length..].first_items(frame.marker.size)
  if not frame.marker.starts_with(next) { return false }

  // A frame in the payload would end before the check value. So this one took the place of its end.
  if ends_with_good_frame(bytes[..length]) { return false }

  if next == frame.marker { true } else if has_ended { next.is_empty() } else { none }
}

// Whether a good frame of any station begins after the first byte, and ends with the last.
fn ends_with_good_frame(bytes: [u8]) -> Bool {
  var at = 0
  loop {
    at = next_marker(bytes, after: at) else return false
    if stated_end(bytes, at) == bytes.size and frame.decode(bytes[at..]) is :good(_, _) {
      return true
    }
  }
}

// Whether a good frame of this station begins after the first byte, and ends beyond that offset.
fn has_good_frame_of(station: u16, bytes: [u8], ending_after: Size) -> Bool {
  var at = 0
  loop {
    at = next_marker(bytes, after: at) else return false
    is_new = stated_end(bytes, at) is some(end) and end > ending_after
    if is_new and frame.decode(bytes[at..]) is :good(found, _) and found.station == station {
      return true
    }
  }
}

fn next_marker(bytes: [u8], after: Size) -> Size? {
  skipped = try bytes[after + 1..].find_bytes(frame.marker)
  after + 1 + skipped
}

// This is much cheaper than decoding the frame, so it's looked at first.
fn stated_end(bytes: [u8], start: Size) -> Int? {
  length = try frame.stated_length(bytes[start..])
  start + length
}
