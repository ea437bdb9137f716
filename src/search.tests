import io
import system { FakeDisk }
import unix { FileControl, FileInfo }
import ./transcript { Transcript }

with Fs, Disk, FileInfo, FileControl = FakeDisk.new()

// Returns the title, and then the list.
fn search_log(words: List<Text>, covered: Size) -> List<Text> {
  results = run(Query { words, covered }, _ => {}) else panic("nothing cancels it")
  [results.title()] + results.into_list()
}

test "only this run's finished lines are found, without their escape sequences" {
  io.save("log", "old PK7\n")
  var log = Transcript.open("log")
  log.add("PK\x1b[1m7 lost\n\x1b]0;PK7\x07fine\npk70 found\n")
  io.open_to_write("log").add("other PK7\n")
  log.add("PK7 back\nPK7 wai")
  log.add(each("", "ting\nPK7 late\n"))
  expect search_log(["PK7"], 4)
    == ["3 of 4 found: PK7", "1: PK7 lost", "3: pk70 found", "4: PK7 back"]
}

test "the end of a line whose start has gone isn't searched" {
  var log = Transcript.open("log")
  log.add("PK7 lost\nnot ")
  io.open_to_write("log").resize(0)
  log.add("PK7\nPK7 back\n")
  expect search_log(["PK7"], 3) == ["1 of 3 found, 2 not searched: PK7", "3: PK7 back"]
}

test "an edit in place costs only the line that it changed" {
  var log = Transcript.open("log")
  log.add("PK6 lost\nPK7 seen\n")
  io.open_to_write("log").write_at(2, "7\n")
  log.add("PK7 back\n")
  expect search_log(["PK7"], 3)
    == ["2 of 3 found, 1 not searched: PK7", "2: PK7 seen", "3: PK7 back"]
}

test "later lines are searched after the log is emptied and filled to just its old size" {
  var log = Transcript.open("log")
  log.add("PK7 lost\n")
  io.open_to_write("log").resize(0)
  io.open_to_write("log").add("PK7 note\n")
  log.add("PK7 back\n")
  expect search_log(["PK7"], 2) == ["1 of 2 found, 1 not searched: PK7", "2: PK7 back"]
}

fn log_in_reads(output: Str) {
  var log = Transcript.open("log")
  for bytes in output.bytes.chunks(4096) { log.add(bytes) }
}

test "a long line is matched as a whole, and listed once, cut short" {
  start = "x".repeat(65_534)
  log_in_reads("{start}PK7{"x".repeat(100_000)}end\nPK7\nend\n")
  expect search_log(["end", "PK7"], 1) == ["1 of 1 found: end PK7", "1: {start}PK..."]
  expect search_log(["end", "PK7"], 3)[0] == "1 of 3 found: end PK7"
  expect search_log(["PK7"], 3)[2] == "2: PK7"
}

test "only a line of over 64 KiB is cut short, and not inside a character or a sequence" {
  start = "x".repeat(65_533)
  (rest, listed) = each(("PK7", "PK7"), ("PK7!", "PK7..."), ("PKé", "PK..."), ("\x1b[1mPK", "..."))
  log_in_reads("{start}{rest}\n")
  expect search_log(["xpk"], 1) == ["1 of 1 found: xpk", "1: {start}{listed}"]
}

test "an escape sequence of any length hides its text, but only if it ends" {
  (ending, found) = each(("\x07", 0), ("", 1))
  log_in_reads("\x1b]0;{"x".repeat(70_000)}PK7{"x".repeat(70_000)}{ending}\n")
  expect search_log(["PK7"], 1)[0] == "{found} of 1 found: PK7"
}

table Fragment | text: Str {
  both         | "york PK7\n"
  parcel       | "pk7"
  depot        | " York"
  half         | "PK"
  other_half   | "7\n"
  line_break   | ".\n"
}

type Step = output(List<Fragment>) | note(u8) | cut(u8) | empty | replace_with_copy

// The model knows which byte of the output each byte of the log is, if any.
test "a search agrees with a plain model, whatever others do to the log" (
  steps: List<Step>,
  late: u8,
) {
  var log = Transcript.open("log"), output = "", sources = List<Int?>()
  for step in steps.first_items(25) {
    match step {
      :output(fragments) => {
        text = fragments.first_items(6).map(fragment => fragment.text).join("")
        log.add(text)
        for at in 0..text.size { sources.push(output.size + at) }
        output.add(text)
      }
      :note(count) => {
        // It has the words, but no fragment. The same bytes in the same place would pass for
        // output.
        note = "#pK7_yORK\n".repeat(count % 3 + 1)
        io.open_to_write("log").add(note)
        sources.grow_by(note.size, none)
      }
      :cut(size) => sources.truncate(max(sources.size - size % 30, 0))
      :empty => sources.clear()
      :replace_with_copy => {
        io.save("log", io.read("log"))
        log.add("")
      }
    }

    io.open_to_write("log").resize(sources.size)
  }

  covered = max(output.count("\n") - late % 3, 0)
  var listed = List<Text>(), missed = 0, start = 0
  for at, line in output.lines().first_items(covered) {
    if not (every byte in start..start + line.size + 1 { sources.has(byte) }) {
      missed += 1
    } else if line.upper_ascii().contains("PK7") and line.upper_ascii().contains("YORK") {
      listed.push("{at + 1}: {line}")
    }

    start += line.size + 1
  }

  warning = if missed == 0 { "" } else { ", {missed} not searched" }
  expect search_log(["Pk7", "YORK"], covered)
    == ["{listed.size} of {covered} found{warning}: Pk7 YORK"] + listed
}
