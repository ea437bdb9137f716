fn split_all(reads: [List<u8>]) -> List<Piece> {
  var splitter = Splitter.new(), pieces = List<Piece>()
  for bytes in reads { pieces.append(splitter.push(bytes)) }
  if splitter.finish() is some(last) { pieces.push(last) }
  pieces
}

expect split_all([concat(["a\r\n\nb"]), concat(["c\nd"])])
  == [:whole("a"), :whole(""), :whole("bc"), :whole("d")]

expect plain_text("\x1b[1;31mPK\x1b[0m12\x1b(B\x1b[?25l") == "PK12"
expect plain_text("\x1b]0;title\x07a\x1b]8;;http://x\x1b\\b") == "ab"
expect plain_text("\x1b]0;never ends PK12") == "]0;never ends PK12"
expect plain_text("10%\r20%\tdone\x08\r") == "10% 20%\tdone"
expect plain_text([0xff, 'a']) == "\u{fffd}a"

test "no control character but a tab is left in a line" (line: List<u8>) {
  expect plain_text(line).bytes.all(byte => byte == '\t' or (byte >= ' ' and byte != 0x7f))
}

table Fragment | text: Str {
  word         | "scan é"
  line_break   | "\n"
  carriage     | "\r"
  color        | "\x1b[31m"
  title        | "\x1b]0;"
}

test "there's a piece for each line, however the reads are cut" (
  fragments: List<Fragment>,
  read_size: u8,
) {
  output = fragments.map(fragment => fragment.text).join("")
  pieces = split_all(output.bytes.chunks(Int(read_size) + 1).map(chunk => copy chunk))
  has_open_line = not output.is_empty() and not output.ends_with("\n")
  expect pieces.size == output.count("\n") + Int(has_open_line)
  expect pieces == split_all([copy output.bytes])
}

test "a long line comes in parts, which are cut between characters" {
  longest = "x".repeat(65_536)
  expect split_all([concat([longest, "\n"])]) == [:whole(longest)]

  start = "x".repeat(65_535)
  expect split_all([concat([start, "é\nnext\n"])])
    == [:start_of_long_line(start), :more_of_long_line("é"), :whole("next")]
}

test "a prompt can be read before its line ends" {
  var splitter = Splitter.new()
  _ = splitter.push("ready\n\x1b[1mtracker>\x1b[0m ")
  expect splitter.unfinished_text() == "tracker> "
}
