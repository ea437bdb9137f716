import system { FakeDisk }

with Fs, Disk, FileInfo, FileControl = FakeDisk.new()

test "a log that's already there is added to" {
  io.save("log", "earlier\n")
  var transcript = Transcript.open("log")
  transcript.add("one\n")
  transcript.add("two")
  expect io.read_text("log") == "earlier\none\ntwo"
}

test "two relays can't write one log" {
  _first = Transcript.open("log")
  expect Transcript.open("log") fails io.Error { reason: :busy, .. }
}

test "trying again after a full disk neither loses nor repeats a byte" {
  var transcript = Transcript.open("log")
  transcript.add("one\n")
  Fs.free_bytes = each(0..4)
  expect transcript.add("two\n") fails io.Error { reason: :full, .. }
  expect transcript.add("two\n") fails io.Error { reason: :full, .. }
  Fs.free_bytes = 100
  transcript.add("two\n")
  expect io.read_text("log") == "one\ntwo\n"
}

test "if the log changes while the disk is full, the held bytes are written whole" {
  var transcript = Transcript.open("log")
  transcript.add("one\n")
  Fs.free_bytes = each(0..4)
  expect transcript.add("two\n") fails io.Error { reason: :full, .. }
  Fs.free_bytes = 100
  other = io.open_to_write("log")
  if each(true, false) { other.resize(0) } else { other.add("!") }
  found = io.read_text("log")
  transcript.add("two\n")
  expect io.read_text("log") == found + "two\n"
}

test "what another program adds to the log isn't written over" {
  var transcript = Transcript.open("log")
  transcript.add("one\n")
  io.open_to_write("log").add("a note\n")
  transcript.add("two\n")
  expect io.read_text("log") == "one\na note\ntwo\n"
}

test "after the log is emptied or removed, it has just what came since" {
  var transcript = Transcript.open("log")
  transcript.add("one\n")
  if each(true, false) { io.open_to_write("log").resize(0) } else { io.remove("log") }
  transcript.add("two\n")
  expect io.read_text("log") == "two\n"
}

type Step = output(List<u8>) | note(List<u8>) | cut(u8) | replace(List<u8>) | remove

test "output goes at the end of the log and changes nothing else, whatever others do to it" (
  steps: List<Step>,
) {
  var transcript = Transcript.open("log")
  for step in steps.first_items(20) {
    found = io.read("log") catch io.Error { reason: :missing, .. } { List<u8>() }
    match step {
      :output(bytes) => {
        transcript.add(bytes)
        expect io.read("log") == found + bytes
        expect Transcript.open("log") fails io.Error { reason: :busy, .. }
      }
      :note(bytes) => io.open_to_write("log").add(bytes)
      :cut(size) => io.open_to_write("log").resize(min(Int(size), found.size))
      :replace(bytes) => io.save("log", bytes)
      :remove => io.remove("log")
    }
  }
}

// All that can be read back, with a ? for each byte that's missing before the last one.
fn read_all_back() -> Text {
  var output = List<u8>(), from = 0
  while read_back(from) is some((excerpts, next)) {
    for excerpt in excerpts {
      output.grow_to(excerpt.start.bytes, '?')
      output.extend(excerpt.bytes)
    }

    from = next
  }

  output.utf8_lossy()
}

test "only this run's output is read back" {
  io.save("log", "earlier\n")
  var transcript = Transcript.open("log")
  transcript.add("one\ntw")
  io.open_to_write("log").add("a note\n")
  transcript.add("o\n")
  expect read_all_back() == "one\ntwo\n"
}

test "what takes the place of output that was cut off isn't read back" {
  var transcript = Transcript.open("log")
  transcript.add("one\ntwo\n")
  io.open_to_write("log").resize(each(4, 5))
  io.open_to_write("log").add(each("", "!\n", "a longer note\n"))
  transcript.add("three\n")
  expect read_all_back() == "one\n????three\n"
}

test "a renamed or copied log is read back, and a removed one is let go" {
  var transcript = Transcript.open("log")
  transcript.add("one\n")
  open_files = Fs.open_count()
  io.save("log", "one\n")
  transcript.add("two\n")
  io.rename("log", "log.1")
  transcript.add("six\n")
  expect read_all_back() == "one\ntwo\nsix\n"

  io.remove("log.1")
  FileControl.append.answer_next(:failed(:full))
  expect transcript.add("ten\n") fails io.Error { reason: :full, .. }
  expect Fs.open_count() == open_files
  transcript.add("ten\n")
  expect read_all_back() == "????????????ten\n"
}

test "a write that was tried again is read back once" {
  var transcript = Transcript.open("log")
  transcript.add("one\n")
  Fs.free_bytes = each(0..4)
  expect transcript.add("two\n") fails io.Error { reason: :full, .. }
  Fs.free_bytes = 100
  io.open_to_write("log").add(each("", "!"))
  transcript.add("two\n")
  expect read_all_back() == "one\ntwo\n"
}

test "a read that fails loses just its span, and just that once" {
  var transcript = Transcript.open("log")
  first = "x".repeat(32 << 10)
  transcript.add(first)
  transcript.add("two\n")
  Disk.read_at_yielding.answer_next(each(:failed(:other), :timed_out))
  expect read_all_back() == "?".repeat(first.size) + "two\n"
  expect read_all_back() == first + "two\n"
}

test "a write is found if the log changed while it was being made" {
  transcript = Transcript.open("log")
  (log, offset) = each(("one\nnote\ntwo\n", 9), ("one\ntwo\nnote\n", 4), ("two\n", 0))
  io.open_to_write("log").add(log)
  expect transcript.find_written("two\n", 4) == offset
}

test "a write is found behind any amount that was added at the same time" {
  transcript = Transcript.open("log")
  offset = each(65_534, 65_536, 200_000)
  io.open_to_write("log").add("{"x".repeat(offset)}two\nnote\n")
  expect transcript.find_written("two\n", 0) == offset
}
