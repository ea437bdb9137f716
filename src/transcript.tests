import system { FakeDisk }

with Fs, Disk, FileInfo, FileControl = FakeDisk.new()

test "a log that's already there is added to" {
  io.save("log", "earlier\n")
  var transcript = Transcript.open("log")
  transcript.add("one\n")
  transcript.add("two")
  expect io.read_text("log") == "earlier\none\ntwo"
}

test "two relays can't write one log" {
  _first = Transcript.open("log")
  expect Transcript.open("log") fails io.Error { reason: :busy, .. }
}

test "trying again after a full disk neither loses nor repeats a byte" {
  var transcript = Transcript.open("log")
  transcript.add("one\n")
  Fs.free_bytes = each(0..4)
  expect transcript.add("two\n") fails io.Error { reason: :full, .. }
  Fs.free_bytes = 100
  transcript.add("two\n")
  expect io.read_text("log") == "one\ntwo\n"
}
