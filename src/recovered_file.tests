import system { FakeDisk }

with Fs, Disk, FileInfo, FileControl = FakeDisk.new()

test "the file is emptied, and each line is there at once" {
  io.save("late", "from an earlier pass\n")
  var late = RecoveredFile.create("late")
  expect io.read_text("late") == ""
  expect late.add("one\n") and io.read_text("late") == "one\n"
  expect late.add("two\n") and io.read_text("late") == "one\ntwo\n" and not late.has_failed
}

test "a line that doesn't fit leaves nothing behind, and those before it survive a power cut" {
  var late = RecoveredFile.create("late")
  expect late.add("one\n")
  Fs.free_bytes = each(0..4)
  expect not late.add("two\n") and late.has_failed
  late.sync()
  Disk.restart(each(0..10))
  expect io.read_text("late") == "one\n"
}

test "a sync that fails is a failure" {
  var late = RecoveredFile.create("late")
  expect late.add("one\n")
  Fs.failing_syncs = 1
  late.sync()
  expect late.has_failed
}
