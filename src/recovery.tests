import ./frame { Fragment }

fn part(index: u16, count: u16, payload: Str) -> Fragment {
  Fragment { index, count, payload: copy payload.bytes }
}

// Returns the payload of the packet that this fragment makes whole.
fn Recovery.offer(edit self, sequence: Int, take fragment: Fragment, sender: Size = 0) -> Text? {
  packet = try @add(sender, LateFragment { sequence, counter: counter.at(sequence), fragment })
  expect packet.sequence == sequence and packet.counter == counter.at(sequence)
  packet.payload.utf8_lossy()
}

// Offers a fragment that has to make its packet whole, and marks that as written.
fn Recovery.complete(
  edit self,
  sequence: Int,
  take fragment: Fragment,
  sender: Size = 0,
) -> (Text, List<Size>) {
  late = LateFragment { sequence, counter: counter.at(sequence), fragment }
  packet = @add(sender, late) else panic("it isn't whole")
  (packet.payload.utf8_lossy(), @mark_recovered(packet))
}

fn holding(sequence: Int, fragments: [Fragment]) -> Recovery {
  var recovery = Recovery.new(), held = Assembly.new(fragments[0].count)
  for fragment in fragments { _ = held.add(fragment) }
  recovery.keep(sequence, held)
  recovery
}

test "late fragments join those that came in time, and the first payload of each is kept" {
  var recovery = holding(5, [part(0, 3, "a")])
  expect recovery.offer(5, part(0, 3, "x"), sender: 0) is none
  expect recovery.offer(5, part(2, 3, "c"), sender: 1) is none
  expect recovery.offer(5, part(2, 3, each("c", "x")), sender: 0) is none
  expect recovery.complete(5, part(1, 3, "b"), sender: 2) == ("abc", [1, 2])
}

test "a packet is recovered once" {
  var recovery = Recovery.new()
  expect recovery.complete(-1, part(0, 1, "a")) == ("a", [0])
  expect recovery.offer(-1, each(part(0, 1, "a"), part(0, 1, "x"), part(0, 2, "x"))) is none
}

test "a packet whose counts disagree, in time or late, is never recovered" {
  fragments = [part(0, 2, "a"), part(0, 1, "x"), part(1, 2, "b")]
  in_time = each(1, 2)
  var recovery = holding(5, fragments[..in_time])
  for fragment in fragments[in_time..] { expect recovery.offer(5, fragment) is none }
}

// Returns what's left of these gaps, as in "missing:6+2 incomplete:8+1". Sequence 0 is counter 0.
fn Recovery.left_of(self, runs: [(Int, Int)]) -> Text {
  declared = runs.map(((sequence, packets)) => {
    Gap { sequence, counter: counter.at(sequence), packets, reason: :missing }
  })

  lost = @still_lost(declared)
  expect lost.all(gap => gap.counter == counter.at(gap.sequence))
  lost.map(gap => "{gap.reason.name}:{gap.sequence}+{gap.packets}").join(" ")
}

fn after_recovering(sequences: [Int]) -> Text {
  var recovery = Recovery.new()
  for sequence in sequences { _ = recovery.complete(sequence, part(0, 1, "a")) }
  recovery.left_of([(1, 3), (4, 1), (16382, 4)])
}

test after_recovering {
  []           => "missing:1+3 missing:4+1 missing:16382+4"
  [1, -1]      => "missing:2+2 missing:4+1 missing:16382+4"
  [16385, 2]   => "missing:1+1 missing:3+1 missing:4+1 missing:16382+3"
  [16383]      => "missing:1+3 missing:4+1 missing:16382+1 missing:16384+2"
  [4, 3, 1, 2] => "missing:16382+4"
}

test "a lost packet of which a fragment was kept is a gap of its own" {
  var recovery = Recovery.new()
  for sequence in [-1, 2, 3, 5] { _ = recovery.offer(sequence, part(0, 2, "a")) }
  _ = recovery.offer(3, part(0, 3, "a"))

  // This one is whole, but it hasn't been written.
  expect recovery.offer(5, part(1, 2, "b")) == "ab"
  expect recovery.left_of([(1, 7)])
    == "missing:1+1 incomplete:2+1 disputed:3+1 missing:4+1 incomplete:5+1 missing:6+2"
}
