// Lets a search match a line of any length as a whole, without holding all of it.

import ./lines

// The bytes that say what kind a sequence is. They'd end it if they came again inside it.
const opening_size = 2

// Returns what's listed of a long line, which stops short of any character or sequence that's cut.
pub fn first_part(start: [u8]) -> Text {
  part = start[..lines.max_line_bytes]
  lines.plain_text(part[..lines.open_sequence_at(part)].trim_partial_char())
}

// Returns a short stand-in for the start of a line. However the line goes on, it has the same ones
// of these words either way. They're in lower case, and have no spaces.
pub fn condense(start: [u8], words: [Text]) -> List<u8> {
  // A sequence that's still open hides its text if it ends, and not otherwise, so it stays open.
  at = lines.open_sequence_at(start)
  shorten(lines.without_controls(start[..at]), words) + shorten(start[at..], words)
}

// Keeps both ends, which may be parts of words, and between them lists the words that it has.
fn shorten(bytes: [u8], words: [Text]) -> List<u8> {
  // What comes next may complete a character, even across an escape sequence.
  settled = (bytes.strip_suffix("\x1b") else bytes).trim_partial_char()
  text = settled.utf8_lossy().lower_ascii()

  reach = (words.map(word => word.size).max() else 0) + opening_size
  if text.size <= 2 * reach { return copy bytes }

  found = words.filter(word => text.bytes[opening_size..].contains(word)).join(" ")
  concat(["{text.first_bytes(reach)} {found} {text.last_bytes(reach)}", bytes[settled.size..]])
}
