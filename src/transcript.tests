import system { FakeDisk }

with Fs, Disk, FileInfo, FileControl = FakeDisk.new()

test "a log that's already there is added to" {
  io.save("log", "earlier\n")
  var transcript = Transcript.open("log")
  transcript.add("one\n")
  transcript.add("two")
  expect io.read_text("log") == "earlier\none\ntwo"
}

test "two relays can't write one log" {
  _first = Transcript.open("log")
  expect Transcript.open("log") fails io.Error { reason: :busy, .. }
}

test "trying again after a full disk neither loses nor repeats a byte" {
  var transcript = Transcript.open("log")
  transcript.add("one\n")
  Fs.free_bytes = each(0..4)
  expect transcript.add("two\n") fails io.Error { reason: :full, .. }
  expect transcript.add("two\n") fails io.Error { reason: :full, .. }
  Fs.free_bytes = 100
  transcript.add("two\n")
  expect io.read_text("log") == "one\ntwo\n"
}

test "if the log changes while the disk is full, the held bytes are written whole" {
  var transcript = Transcript.open("log")
  transcript.add("one\n")
  Fs.free_bytes = each(0..4)
  expect transcript.add("two\n") fails io.Error { reason: :full, .. }
  Fs.free_bytes = 100
  other = io.open_to_write("log")
  if each(true, false) { other.resize(0) } else { other.add("!") }
  found = io.read_text("log")
  transcript.add("two\n")
  expect io.read_text("log") == found + "two\n"
}

test "what another program adds to the log isn't written over" {
  var transcript = Transcript.open("log")
  transcript.add("one\n")
  io.open_to_write("log").add("a note\n")
  transcript.add("two\n")
  expect io.read_text("log") == "one\na note\ntwo\n"
}

test "after the log is emptied or removed, it has just what came since" {
  var transcript = Transcript.open("log")
  transcript.add("one\n")
  if each(true, false) { io.open_to_write("log").resize(0) } else { io.remove("log") }
  transcript.add("two\n")
  expect io.read_text("log") == "two\n"
}

type Step = output(List<u8>) | note(List<u8>) | cut(u8) | replace(List<u8>) | remove

test "output goes at the end of the log and changes nothing else, whatever others do to it" (
  steps: List<Step>,
) {
  var transcript = Transcript.open("log")
  for step in steps.first_items(20) {
    found = io.read("log") catch io.Error { reason: :missing, .. } { List<u8>() }
    match step {
      :output(bytes) => {
        transcript.add(bytes)
        expect io.read("log") == found + bytes
        expect Transcript.open("log") fails io.Error { reason: :busy, .. }
      }
      :note(bytes) => io.open_to_write("log").add(bytes)
      :cut(size) => io.open_to_write("log").resize(min(Int(size), found.size))
      :replace(bytes) => io.save("log", bytes)
      :remove => io.remove("log")
    }
  }
}
