// Where this run's output is in the log. Other programs may add to that file, cut it or replace it,
// so what's read from it only counts if it has the checksum that it had when it was written.

import crc

// A span takes no more writes once it has this many bytes. A search reads one span at a time.
const full_span_bytes = 32 << 10

// How many of the latest lines have a checksum of their own, to save what's left of a damaged span.
const max_line_checksums = 1_000_000

// A place in the output, by the bytes and the line feeds that come before it.
pub data Place { bytes: Size = 0, lines: Size = 0, starts_line: Bool = true }

// Some of the output that's all together in the log, from `offset` on.
pub data Span { start: Place, offset: Size, size: Size = 0, checksum: u32 = 0 }

pub type LogIndex {
  spans: List<Span> = [],
  end: Place = Place {},
  line_checksums: Deque<u32> = Deque(),  // Each is from the start of its span to a line feed.
  output: ProofOnly<List<u8>> = proof_only([]),  // All that has been added.
}
  // Each span knows its true line number, whatever has gone before it.
  claim @end.bytes == @output.size and @end.is_in(@output)
  claim every span in @spans { span.start.is_in(@output) }

spec fn Place.is_in(self, output: [u8]) -> Bool {
  @bytes <= output.size
    and @lines == output[..@bytes].count_of('\n')
    and @starts_line == (@bytes == 0 or output[@bytes - 1] == '\n')
}

pub fn LogIndex.new() -> LogIndex { LogIndex {} }

// Notes that the next of the output has been written at this offset, which was the log's end.
pub fn LogIndex.add(edit self, output: [u8], offset: Size) {
  claim @output == old @output + output

  last_byte = output.last() else return
  @forget_from(offset)
  if not (@spans.last() is some(last) and last.can_grow(@end, offset)) {
    @spans.push(Span { start: @end, offset })
  }

  edit span = @spans[@spans.size - 1]
  span.size += output.size
  span.checksum = checksum_by_lines(span.checksum, output, (_, checksum) => {
    if @line_checksums.size == max_line_checksums { _ = @line_checksums.pop_front() }
    @line_checksums.push_back(checksum)
  })

  @output = proof_only(@output + output)
  @end = Place {
    bytes: @end.bytes + output.size,
    lines: @end.lines + output.count(byte => byte == '\n'),
    starts_line: last_byte == '\n',
  }
}

// Checksums alone wouldn't do, since an emptied log may fill again with lines just like the old.
fn LogIndex.forget_from(edit self, offset: Size) {
  while @spans.last() is some(last) and last.offset >= offset { _ = @spans.pop() }
  if edit @spans.last() is some(last) { last.size = min(last.size, offset - last.offset) }
}

fn Span.can_grow(self, place: Place, offset: Size) -> Bool {
  @size < full_span_bytes and @start.bytes + @size == place.bytes and @offset + @size == offset
}

// Continues a checksum over the bytes. After each line feed, it reports the size and the checksum.
fn checksum_by_lines(earlier: u32, bytes: [u8], report: fn(Size, u32)) -> u32 {
  var checksum = earlier, at = 0
  while bytes[at..].find('\n') is some(distance) {
    checksum = crc.crc32c(checksum, bytes[at..at + distance + 1])
    at += distance + 1
    report(at, checksum)
  }

  crc.crc32c(checksum, bytes[at..])
}

// Returns the first span that starts at least this many bytes into the output.
pub fn LogIndex.span_from(self, bytes: Size) -> Span? {
  @spans.get(@spans.partition_point(span => span.start.bytes < bytes))
}

// `found` is what the log now has in the span's place. Returns how much of its start is the output.
pub fn LogIndex.intact_size(self, span: Span, found: [u8]) -> Size {
  if found.size == span.size and crc.crc32c(0, found) == span.checksum { return found.size }

  var size = 0, is_intact = true, at = span.start.lines - (@end.lines - @line_checksums.size)
  _ = checksum_by_lines(0, found, (line_end, checksum) => {
    is_intact = is_intact and @line_checksums.get(at) == checksum
    if is_intact { size = line_end }
    at += 1
  })

  size
}
