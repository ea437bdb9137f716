fn LogIndex.first_span(self) -> Span { @span_from(0) else panic("something has been added") }

test "writes share a span until something comes between them" {
  var index = LogIndex.new()
  index.add("one\n", 100)
  index.add("tw", 104)
  index.add("o\n", 110)
  expect index.spans.map(span => (span.start, span.offset, span.size))
    == [(Place {}, 100, 6), (Place { bytes: 6, lines: 1, starts_line: false }, 110, 2)]
  expect index.span_from(6)?.offset == 110 and index.span_from(8) is none
}

test "a damaged span keeps the whole lines before the damage" {
  var index = LogIndex.new()
  index.add("one\ntw", 0)
  index.add("o\nthree", 6)
  (found, size) = each(
    ("one\ntwo\nthree", 13),
    ("one\ntwo\nthr", 8),
    ("one\ntwo", 4),
    ("one\ntwin\n", 4),
    ("One\ntwo\nthree", 0),
    ("\n\n\n\n", 0),
    ("", 0),
  )
  expect index.intact_size(index.first_span(), found) == size
}

test "what has been cut off is forgotten, even if the same bytes take its place" {
  var index = LogIndex.new()
  index.add("tick\ntick\n", 0)
  index.add("tick\n", 5)
  expect index.spans.map(span => (span.start.lines, span.size)) == [(0, 5), (2, 5)]
  index.add("tick\n", 0)
  expect index.spans.map(span => (span.start.lines, span.size)) == [(3, 5)]
}

test "an old span is trusted whole, or not at all" {
  var index = LogIndex.new()
  index.add("one\ntwo\n", 0)
  index.add("one\ntwo\n", 10)
  for _ in 0..2 { _ = index.line_checksums.pop_front() }
  expect index.intact_size(index.first_span(), "one\ntwo\n") == 8
  expect index.intact_size(index.first_span(), "one\n") == 0
  expect index.intact_size(index.spans[1], "one\n") == 4
}
