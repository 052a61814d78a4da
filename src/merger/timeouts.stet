// Decides which stations are still waited for, and for how long. Times are measured from the start
// of the pass.
part of merger

type State = live | timed_out | ended

fn Station.is_behind(self, newest: Int) -> Bool { not (@furthest is some(at) and at >= newest) }

// Notes a good frame that has been merged. If the station is still behind, its time starts afresh.
fn Station.reset_timer(edit self) {
  @state = :live
  @awaited_since = none
}

fn Station.start_timer_if_behind(edit self, newest: Int, now: Duration) {
  if @awaited_since is none and @is_behind(newest) { @awaited_since = now }
}

fn Station.deadline(self, timeout: Duration) -> Duration? {
  if @state is :live { (try @awaited_since) + timeout } else { none }
}

// Whether the station can't be expected to send anything more for this place.
fn Station.is_done_with(self, place: Int) -> Bool {
  @state is not :live or (@furthest is some(furthest) and furthest > place)
}

// Notes that a station has sent a good frame which can't be taken yet.
pub fn Merger.hear(edit self, sender: Size, now: Duration) {
  require sender < @stations.size
  claim identical(self, Merger { ..old self, stations: @stations })

  // It's live, with its full time again, but has got no further.
  spec was = (old @stations)[sender]
  spec awaited_since = if was.awaited_since is none { none } else { some(now) }
  claim @stations
    == (old @stations).with_item_at(sender, Station { ..was, state: :live, awaited_since })

  edit station = @stations[sender]
  station.state = :live
  if station.awaited_since is not none { station.awaited_since = now }
}

// Notes that a station will send no more.
pub fn Merger.end(edit self, sender: Size) {
  require sender < @stations.size
  claim identical(self, Merger { ..old self, stations: @stations })
  claim @stations
    == (old @stations).with_item_at(sender, Station { ..(old @stations)[sender], state: :ended })

  @stations[sender].state = :ended
}

spec fn Merger.is_due(self, station: Station, now: Duration) -> Bool {
  station.state is :live and station.awaited_since is some(since) and since + @timeout <= now
}

// Returns when the next station will time out, if nothing comes from it first.
pub fn Merger.next_deadline(self) -> Duration? {
  // To sleep until then is neither too long nor too short.
  claim every now: Duration {
    (result is some(deadline) and deadline <= now)
      == any station in @stations { @is_due(station, now) }
  }

  @stations.filter_map(station => station.deadline(@timeout)).min()
}

// Stops waiting for the stations whose time is up, and returns their indexes.
pub fn Merger.time_out(edit self, now: Duration) -> List<Size> {
  claim identical(self, Merger { ..old self, stations: @stations })
  claim @stations.size == old @stations.size
  claim every index, before in old @stations {
    is_due = @is_due(before, now)
    @stations[index] == if is_due { Station { ..before, state: :timed_out } } else { before }
  }

  claim every index: Size {
    is_due = (old @stations).get(index) is some(before) and @is_due(before, now)
    result.count_of(index) == if is_due { 1 } else { 0 }
  }

  var timed_out = List<Size>()
  for index, edit station in @stations {
    if station.deadline(@timeout) is some(deadline) and deadline <= now {
      station.state = :timed_out
      timed_out.push(index)
    }
  }

  timed_out
}

fn Merger.all_are_done_with(self, place: Int) -> Bool {
  @stations.all(station => station.is_done_with(place))
}
