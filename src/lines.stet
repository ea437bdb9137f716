// Cuts the service's output into lines, and takes the escape sequences out of them.

// A longer line is passed on in parts, so that one that never ends can't use up the memory.
pub const max_line_bytes = 65_536

pub type Piece = whole(Text) | start_of_long_line(Text) | more_of_long_line(Text)

pub spec fn Piece.content(self) -> Str {
  match self {
    :whole(text) | :start_of_long_line(text) | :more_of_long_line(text) => text
  }
}

pub spec fn Piece.starts_line(self) -> Bool { self is not :more_of_long_line(_) }

pub type Splitter {
  unfinished: List<u8> = [],
  pub readonly is_in_long_line: Bool = false,
  pub readonly output: ProofOnly<List<u8>> = proof_only([]),     // All that it has been given.
  pub readonly pieces: ProofOnly<List<Piece>> = proof_only([]),  // All that it has returned.
  sources: ProofOnly<List<Source>> = proof_only([]),             // What each piece was made from.
}
  // Each byte of the output has gone into one piece, in order, or else is still unfinished.
  claim @output == @sources.flat_map(source => source.with_line_feed()) + @unfinished
  claim @pieces.size == @sources.size
    and (every at in 0..@pieces.size { @pieces[at].is_made_from(@sources[at]) })

  // A piece starts a line if it's the first, or follows a line feed.
  claim every at in 0..@pieces.size { @pieces[at].starts_line() == is_line_start(@sources, at) }
  claim @is_in_long_line == not is_line_start(@sources, @sources.size)
  claim lines_started(@pieces) == @output.count_of('\n') + Int(@is_in_long_line)

  // What's unfinished is part of one line, and `finish` will see it.
  claim not @unfinished.has('\n')
  claim if @unfinished.is_empty() { not @is_in_long_line and not ends_mid_line(@output) }

spec data Source { bytes: List<u8>, ends_line: Bool }

spec fn Source.with_line_feed(self) -> [u8] {
  if @ends_line { @bytes + ['\n'] } else { @bytes }
}

spec fn Piece.is_made_from(self, source: Source) -> Bool {
  not source.bytes.has('\n')
    and source.bytes.size <= 1 << 48  // Code can't be given a longer list.
    and plain_text(source.bytes) == @content()
    and (self is :whole(_)) == (@starts_line() and source.ends_line)
}

spec fn is_line_start(sources: [Source], at: Int) -> Bool {
  sources.get(at - 1)?.ends_line else true
}

spec fn ends_mid_line(output: [u8]) -> Bool { output.last() is some(byte) and byte != '\n' }

pub spec fn lines_started(pieces: [Piece]) -> Int { pieces.count(piece => piece.starts_line()) }
pub spec fn line_count(output: [u8]) -> Int { output.count_of('\n') + Int(ends_mid_line(output)) }

pub fn Splitter.new() -> Splitter { Splitter {} }

// Returns the pieces that these bytes complete.
pub fn Splitter.push(edit self, bytes: [u8]) -> List<Piece> {
  claim @output == old @output + bytes
  claim @pieces == old @pieces + result

  var pieces = List<Piece>(), at = 0
  while at < bytes.size {
    invariant 0 <= at and @output == old @output + bytes[..min(at, bytes.size)]
    invariant @pieces == old @pieces + pieces

    end = at + bytes[at..].find_or_end('\n')
    @unfinished.extend(bytes[at..end])
    @output = proof_only(@output + bytes[at..end])
    while @unfinished.size > max_line_bytes {
      invariant @output == old @output + bytes[..end]
      invariant @pieces == old @pieces + pieces

      pieces.push(@cut_long_line())
    }

    if end < bytes.size { pieces.push(@end_line()) }
    at = end + 1
  }

  pieces
}

// Returns the last line, if the output ended without a line break.
pub fn Splitter.finish(edit self) -> Piece? {
  claim @pieces == if result is some(last) { old @pieces + [last] } else { old @pieces }
  claim lines_started(@pieces) == line_count(old @output)

  if @unfinished.is_empty() { none } else { @end_line() }
}

// The line that hasn't ended yet, which is often the service's prompt.
pub fn Splitter.unfinished_text(self) -> Text { plain_text(@unfinished.trim_partial_char()) }

fn Splitter.end_line(edit self) -> Piece {
  claim @output == old @output + ['\n'] and @pieces == old @pieces + [result]

  text = plain_text(@unfinished)
  piece: Piece = if @is_in_long_line { :more_of_long_line(text) } else { :whole(text) }
  @output = proof_only(@output + ['\n'])
  @pieces = proof_only(@pieces + [piece])
  @sources = proof_only(@sources + [Source { bytes: @unfinished, ends_line: true }])
  @unfinished.clear()
  @is_in_long_line = false
  piece
}

fn Splitter.cut_long_line(edit self) -> Piece {
  proved require @unfinished.size > max_line_bytes
  claim @output == old @output and @pieces == old @pieces + [result]

  size = @unfinished[..max_line_bytes].trim_partial_char().size
  text = plain_text(@unfinished[..size])
  piece: Piece = if @is_in_long_line { :more_of_long_line(text) } else { :start_of_long_line(text) }
  @pieces = proof_only(@pieces + [piece])
  @sources = proof_only(@sources + [Source { bytes: @unfinished[..size], ends_line: false }])
  @unfinished.remove_range(0, size)
  @is_in_long_line = true
  piece
}

const escape: u8 = 0x1b
const bell: u8 = 0x07
const parameter_bytes = ascii_set_where(c => c is ' '..='?')
const intermediate_bytes = ascii_set_where(c => c is ' '..='/')
const control_bytes = ascii_set_where(c => (c < ' ' and c != '\t') or c == 0x7f)

// Returns a line's text without its escape sequences and control characters. A carriage return
// inside the line becomes a space, so that what it would have overwritten is still seen.
pub fn plain_text(line: [u8]) -> Text { without_controls(line.trim_chars("\r")).utf8_lossy() }

pub fn without_controls(bytes: [u8]) -> List<u8> {
  var kept = List<u8>(), at = 0
  while bytes[at..].find_in(control_bytes) is some(distance) {
    kept.extend(bytes[at..at + distance])
    at += distance
    if bytes[at] == '\r' { kept.push(' ') }
    at += if bytes[at] == escape { sequence_size(bytes[at..]) } else { 1 }
  }

  kept.extend(bytes[at..])
  kept
}

// Returns where the escape sequence begins that more bytes could still end, or else the size.
pub fn open_sequence_at(bytes: [u8]) -> Size {
  ended = concat([bytes, "\\\x07"])  // One of these two ends any kind of sequence.
  var at = bytes.find_or_end(escape)
  while at < bytes.size and at + sequence_size(ended[at..]) <= bytes.size {
    at += 1 + bytes[at + 1..].find_or_end(escape)
  }

  at
}

// Returns the size of the escape sequence that begins `bytes`. One that never ends counts as just
// its first byte, so that it can't hide the rest of the line.
fn sequence_size(bytes: [u8]) -> Int {
  if bytes.get(1) == ']' {
    end = 2 + (bytes[2..].find_in(control_bytes) else return 1)
    if bytes[end] == bell { return end + 1 }
    return if bytes[end..].starts_with("\x1b\\") { end + 2 } else { 1 }
  }

  last = if bytes.get(1) == '[' {
    bytes.skip(2, parameter_bytes)
  } else {
    bytes.skip(1, intermediate_bytes)
  }

  if bytes.get(last) is some('0'..='~') { last + 1 } else { 1 }
}
