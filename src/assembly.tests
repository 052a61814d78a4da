fn fragment(index: u16, count: u16, payload: Str) -> Fragment {
  Fragment { index, count, payload: copy payload.bytes }
}

test "fragments are joined by index, whatever order they come in" {
  var packet = Assembly.new(3)
  for index in each([0, 1, 2], [2, 1, 0], [1, 2, 0]) {
    expect not packet.is_whole()
    expect packet.add(fragment(u16(index), 3, "<{index}>")) == :added
  }

  expect packet.is_whole() and packet.payload() == "<0><1><2>"
}

test "a copy doesn't stand in for a missing fragment, or replace the first" {
  var packet = Assembly.new(2)
  expect packet.add(fragment(0, 2, "a")) == :added
  expect packet.add(fragment(0, 2, "a")) == :duplicate
  expect packet.add(fragment(0, 2, "x")) == :conflict
  expect not packet.is_whole()
  expect packet.add(fragment(1, 2, "b")) == :added
  expect packet.payload() == "ab"
}

test "a packet whose fragments disagree on the count is never whole" {
  var packet = Assembly.new(2)
  expect packet.add(fragment(0, 2, "a")) == :added
  expect packet.add(fragment(1, 3, "b")) == :conflict
  expect packet.add(fragment(1, 2, "b")) == :added
  expect not packet.is_whole()
}

test "a whole packet stays whole" {
  var packet = Assembly.new(1)
  expect packet.add(fragment(0, 1, "a")) == :added
  expect packet.add(fragment(1, 2, "b")) == :conflict
  expect packet.payload() == "a"
}
