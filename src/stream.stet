// Cuts one receiver's output into frames, however it's split into chunks.
import ./frame { Damage, Frame }

pub type Item = good(Frame) | corrupt(Damage)

pub type Reader {
  // The id in the first good frame, which all the others have to have too.
  pub readonly station: u16? = none,
  unread: List<u8> = [],
  // True from a corrupt frame until the next marker. The bytes between belong to that frame.
  is_searching: Bool = false,
}

pub fn Reader.new() -> Reader { Reader {} }

// Returns the frames that this chunk completes.
pub fn Reader.add(edit self, chunk: [u8]) -> List<Item> {
  @unread.extend(chunk)
  @take_frames(has_ended: false)
}

// Returns what's left at the end of the stream. A frame that was cut short may hide whole ones.
// Only the station id carries over to the stream of the receiver's next run.
pub fn Reader.finish(edit self) -> List<Item> {
  items = @take_frames(has_ended: true)
  self = Reader { station: @station }
  items
}

fn Reader.take_frames(edit self, has_ended: Bool) -> List<Item> {
  var items = List<Item>(), at = 0
  while at < @unread.size {
    if @is_searching {
      skipped = @unread[at..].find_bytes(frame.marker) else {
        at = max(at, @unread.size - (frame.marker.size - 1))  // A marker may have begun.
        break
      }

      at += skipped
      @is_searching = false
    }

    match take frame.decode(@unread[at..]) {
      :good(found, length) => {
        items.push(@check_station(found))
        at += length
      }
      :corrupt(:cut_short) if not has_ended => break
      :corrupt(damage) => {
        // Bytes may have been lost, so the next frame can begin inside this one's stated length.
        items.push(:corrupt(damage))
        at += 1
        @is_searching = true
      }
    }
  }

  @unread.remove_range(0, at)
  items
}

fn Reader.check_station(edit self, take found: Frame) -> Item {
  if @station is none { @station = found.station }
  if @station == found.station { :good(found) } else { :corrupt(:other_station) }
}
