fn LogIndex.first_span(self) -> Span { @span_from(0) else panic("something has been added") }

// What's intact of each line, after its number.
fn LogIndex.salvage(self, span: Span, found: Str) -> Text {
  parts = @intact_parts(span, concat([found])).filter(part => not part.bytes.is_empty())
  parts.map(part => "{part.start.lines + 1}:{part.bytes.utf8_lossy()}").join("")
}

test "writes share a span until something comes between them" {
  var index = LogIndex.new()
  index.add("one\n", 100)
  index.add("tw", 104)
  index.add("o\n", 110)
  expect index.spans.map(span => (span.start, span.offset, span.size))
    == [(Place {}, 100, 6), (Place { bytes: 6, lines: 1, starts_line: false }, 110, 2)]
  expect index.span_from(6)?.offset == 110 and index.span_from(8) is none
}

test "a damaged span keeps each line that isn't damaged" {
  var index = LogIndex.new()
  index.add("one\ntw", 0)
  index.add("o\nthree", 6)
  (found, intact) = each(
    ("one\ntwo\nthree", "1:one\ntwo\nthree"),
    ("one\ntwo\nthr", "1:one\n2:two\n"),
    ("one\ntwo", "1:one\n"),
    ("one\ntwin\n", "1:one\n"),
    ("One\ntwo\nthree", "2:two\n3:three"),
    ("\n\n\n\ntwo\n", "2:two\n"),
    ("\n\n\n\n", ""),
    ("", ""),
  )
  expect index.salvage(index.first_span(), found) == intact
}

test "what has been cut off is forgotten, even if the same bytes take its place" {
  var index = LogIndex.new()
  index.add("tick\ntick\n", 0)
  index.add("tick\n", 5)
  expect index.spans.map(span => (span.start.lines, span.size)) == [(0, 5), (2, 5)]
  index.add("tick\n", 0)
  expect index.spans.map(span => (span.start.lines, span.size)) == [(3, 5)]
}

test "an old span is trusted whole, or not at all" {
  var index = LogIndex.new()
  index.add("one\ntwo\n", 0)
  index.add("one\ntwo\n", 10)
  for _ in 0..2 { _ = index.line_ends.pop_front() }
  expect index.salvage(index.first_span(), "one\ntwo\n") == "1:one\ntwo\n"
  expect index.salvage(index.first_span(), "one\n") == ""
  expect index.salvage(index.spans[1], "one\n") == "3:one\n"
}
