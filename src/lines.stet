// Cuts the service's output into lines, and takes the escape sequences out of them.

// A longer line is passed on in parts, so that one that never ends can't use up the memory.
pub const max_line_bytes = 65_536

pub type Piece = whole(Text) | start_of_long_line(Text) | more_of_long_line(Text)

pub type Splitter { unfinished: List<u8> = [], is_in_long_line: Bool = false }

pub fn Splitter.new() -> Splitter { Splitter {} }

// Returns the pieces that these bytes complete.
pub fn Splitter.push(edit self, bytes: [u8]) -> List<Piece> {
  var pieces = List<Piece>(), at = 0
  while at < bytes.size {
    end = at + bytes[at..].find_or_end('\n')
    @unfinished.extend(bytes[at..end])
    while @unfinished.size > max_line_bytes { pieces.push(@cut_long_line()) }
    if end < bytes.size { pieces.push(@end_line()) }
    at = end + 1
  }

  pieces
}

// Returns the last line, if the output ended without a line break.
pub fn Splitter.finish(edit self) -> Piece? {
  if @unfinished.is_empty() { none } else { @end_line() }
}

// The line that hasn't ended yet, which is often the service's prompt.
pub fn Splitter.unfinished_text(self) -> Text { plain_text(@unfinished.trim_partial_char()) }

fn Splitter.end_line(edit self) -> Piece {
  text = plain_text(@unfinished)
  @unfinished.clear()
  if replace(edit @is_in_long_line, false) { :more_of_long_line(text) } else { :whole(text) }
}

fn Splitter.cut_long_line(edit self) -> Piece {
  size = @unfinished[..max_line_bytes].trim_partial_char().size
  text = plain_text(@unfinished[..size])
  @unfinished.remove_range(0, size)
  if replace(edit @is_in_long_line, true) {
    :more_of_long_line(text)
  } else {
    :start_of_long_line(text)
  }
}

const escape: u8 = 0x1b
const bell: u8 = 0x07
const parameter_bytes = ascii_set_where(c => c is ' '..='?')
const intermediate_bytes = ascii_set_where(c => c is ' '..='/')
const control_bytes = ascii_set_where(c => (c < ' ' and c != '\t') or c == 0x7f)

// Returns a line's text without its escape sequences and control characters. A carriage return
// inside the line becomes a space, so that what it would have overwritten is still seen.
pub fn plain_text(line: [u8]) -> Text {
  bytes = line.trim_chars("\r")
  var kept = List<u8>(), at = 0
  while bytes[at..].find_in(control_bytes) is some(distance) {
    kept.extend(bytes[at..at + distance])
    at += distance
    if bytes[at] == '\r' { kept.push(' ') }
    at += if bytes[at] == escape { sequence_size(bytes[at..]) } else { 1 }
  }

  kept.extend(bytes[at..])
  kept.utf8_lossy()
}

// Returns the size of the escape sequence that begins `bytes`. One that never ends counts as just
// its first byte, so that it can't hide the rest of the line.
fn sequence_size(bytes: [u8]) -> Int {
  if bytes.get(1) == ']' {
    end = 2 + (bytes[2..].find_in(control_bytes) else return 1)
    if bytes[end] == bell { return end + 1 }
    return if bytes[end..].starts_with("\x1b\\") { end + 2 } else { 1 }
  }

  last = if bytes.get(1) == '[' {
    bytes.skip(2, parameter_bytes)
  } else {
    bytes.skip(1, intermediate_bytes)
  }

  if bytes.get(last) is some('0'..='~') { last + 1 } else { 1 }
}
