// The fragments of one packet, from whichever stations sent them.
import ./frame { Fragment }

pub type Assembly {
  pub readonly count: u16,
  pub readonly fragments: Map<Int, Fragment> = Map(),
  // A fragment with another count came before the packet was whole.
  pub readonly is_disputed: Bool = false,
  first_missing: Size = 0,
}
  claim every index, held in @fragments { held.index == index and held.count == @count }
  claim @first_missing <= @count and not @fragments.has(@first_missing)
  claim every index in 0..@first_missing { @fragments.has(index) }

pub type Fit = added | duplicate | conflict

pub fn Assembly.new(count: u16) -> Assembly { Assembly { count } }

pub fn Assembly.is_whole(self) -> Bool {
  claim result == (not @is_disputed and every index in 0..@count { @fragments.has(index) })

  not @is_disputed and @first_missing == @count
}

// Keeps the first fragment that comes for each index.
pub fn Assembly.add(edit self, take fragment: Fragment) -> Fit {
  claim @count == old @count
  claim (result is :added) == old (fragment.count == @count and not @fragments.has(fragment.index))
  claim (result is :duplicate) == old (@fragments.get(fragment.index) == fragment)
  claim if result is :added { @fragments.get(old fragment.index) == old fragment }
  claim every index, held in old @fragments { @fragments.get(index) == held }
  claim every index, _ in @fragments {
    (old @fragments).has(index) or (result is :added and index == old fragment.index)
  }

  claim @is_disputed == old (@is_disputed or (fragment.count != @count and not @is_whole()))

  if fragment.count != @count {
    if not @is_whole() { @is_disputed = true }
    return :conflict
  }

  if @fragments.get(fragment.index) is some(held) {
    return if held.payload == fragment.payload { :duplicate } else { :conflict }
  }

  @fragments[fragment.index] = fragment
  while @fragments.has(@first_missing) { @first_missing += 1 }
  :added
}

// The payloads of the first `count` fragments, in order.
pub spec fn joined(fragments: Map<Int, Fragment>, count: Int) -> [u8] {
  if count <= 0 { return [] }
  last = fragments.get(count - 1) else return []
  joined(fragments, count - 1) + last.payload
}

pub fn Assembly.payload(self) -> List<u8> {
  require @is_whole()
  claim result == joined(@fragments, @count)

  var payload = List<u8>()
  for index in 0..Int(@count) { payload.extend(@fragments[index].payload) }

  payload
}
