// Where this run's output is in the log. Other programs may add to that file, cut it or replace it,
// so what's read from it only counts if it has the checksum that it had when it was written.

import crc

// A span takes no more writes once it has this many bytes. A search reads one span at a time.
const full_span_bytes = 32 << 10

// How many of the latest lines have a checksum of their own, to save what's left of a damaged span.
const max_line_ends = 1_000_000

// A place in the output, by the bytes and the line feeds that come before it.
pub data Place { bytes: Size = 0, lines: Size = 0, starts_line: Bool = true }

// Some of the output that's all together in the log, from `offset` on.
pub type Span {
  pub readonly start: Place,
  pub readonly offset: Size,
  pub readonly size: Size = 0,
  checksum: u32 = 0,
  line_feeds: Size = 0,
  tail: Part = Part {},  // What follows its last line feed.
}

// As much of a line as is in one span.
data Part { size: u32 = 0, checksum: u32 = 0 }

pub data Excerpt { start: Place, bytes: List<u8> }

pub type LogIndex {
  spans: List<Span> = [],
  end: Place = Place {},
  line_ends: Deque<Part> = Deque(),              // The last part of each of the latest lines.
  output: ProofOnly<List<u8>> = proof_only([]),  // All that has been added.
}
  // Each span knows its true line number, whatever has gone before it.
  claim @end.bytes == @output.size and @end.is_in(@output)
  claim every span in @spans { span.start.is_in(@output) }

spec fn Place.is_in(self, output: [u8]) -> Bool {
  @bytes <= output.size
    and @lines == output[..@bytes].count_of('\n')
    and @starts_line == (@bytes == 0 or output[@bytes - 1] == '\n')
}

pub fn LogIndex.new() -> LogIndex { LogIndex {} }

// Notes that the next of the output has been written at this offset, which was the log's end.
pub fn LogIndex.add(edit self, output: [u8], offset: Size) {
  claim @output == old @output + output

  last_byte = output.last() else return
  @forget_from(offset)
  if not (@spans.last() is some(last) and last.can_grow(@end, offset)) {
    @spans.push(Span { start: @end, offset })
  }

  edit span = @spans[@spans.size - 1]
  span.size += output.size
  span.checksum = crc.crc32c(span.checksum, output)
  var at = 0
  while output[at..].find('\n') is some(distance) {
    span.tail.extend(output[at..at + distance + 1])
    span.line_feeds += 1
    if @line_ends.size == max_line_ends { _ = @line_ends.pop_front() }
    @line_ends.push_back(replace(edit span.tail, Part {}))
    at += distance + 1
  }

  span.tail.extend(output[at..])
  @output = proof_only(@output + output)
  @end = Place {
    bytes: @end.bytes + output.size,
    lines: @end.lines + output.count(byte => byte == '\n'),
    starts_line: last_byte == '\n',
  }
}

// Checksums alone wouldn't do, since an emptied log may fill again with lines just like the old.
fn LogIndex.forget_from(edit self, offset: Size) {
  while @spans.last() is some(last) and last.offset >= offset { _ = @spans.pop() }
  if edit @spans.last() is some(last) { last.size = min(last.size, offset - last.offset) }
}

fn Span.can_grow(self, place: Place, offset: Size) -> Bool {
  @size < full_span_bytes and @start.bytes + @size == place.bytes and @offset + @size == offset
}

fn Part.extend(edit self, bytes: [u8]) {
  @size += u32(bytes.size)
  @checksum = crc.crc32c(@checksum, bytes)
}

// Returns the first span that starts at least this many bytes into the output.
pub fn LogIndex.span_from(self, bytes: Size) -> Span? {
  @spans.get(@spans.partition_point(span => span.start.bytes < bytes))
}

// `found` is what the log now has in the span's place. Returns those parts that are the output.
pub fn LogIndex.intact_parts(self, span: Span, take found: List<u8>) -> List<Excerpt> {
  if found.size == span.size and crc.crc32c(0, found) == span.checksum {
    return [Excerpt { start: span.start, bytes: found }]
  }

  first = span.start.lines - (@end.lines - @line_ends.size)
  if first < 0 { return [] }

  var intact = List<Excerpt>(), start = span.start
  for part in List.filled_by(span.line_feeds, n => @line_ends[first + n]) + [span.tail] {
    at = start.bytes - span.start.bytes
    if found.slice(at, at + part.size) is some(bytes) and crc.crc32c(0, bytes) == part.checksum {
      intact.push(Excerpt { start, bytes })
    }

    start = Place { bytes: start.bytes + part.size, lines: start.lines + 1 }
  }

  intact
}
