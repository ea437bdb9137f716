// Turns the terminal's bytes into keys.

import extra/tui

// The keys that a terminal turns into signals.
pub table SignalKey | byte: u8 | echo: Str {
  interrupt         | 0x03     | "^C"
  quit              | 0x1c     | "^\\"
}

pub type Input = signal(SignalKey) | event(tui.Event)

const max_sequence_bytes = 4096

pub type Keyboard { parser: tui.InputParser }

pub fn Keyboard.new() -> Keyboard { Keyboard { parser: tui.InputParser.new(max_sequence_bytes) } }

// A signal key never goes through the parser, where an unfinished sequence could swallow it.
pub fn Keyboard.push(edit self, bytes: [u8]) -> List<Input> {
  var inputs = List<Input>()
  for byte in bytes {
    if SignalKey.all.first_where(key => key.byte == byte) is some(key) {
      self = Keyboard.new()
      inputs.push(:signal(key))
    } else {
      @parser.push([byte])
      inputs.append(@parsed())
    }
  }

  inputs
}

// How long to wait for more bytes before calling `flush`, as Esc may be a key or begin one.
pub fn Keyboard.timeout(self) -> Duration { @parser.next_timeout() else forever }

pub fn Keyboard.flush(edit self) -> List<Input> {
  @parser.flush()
  @parsed()
}

fn Keyboard.parsed(edit self) -> List<Input> {
  var inputs = List<Input>()
  while @parser.next() is some(event) { inputs.push(:event(event)) }
  inputs
}

test "Ctrl-C gets through, whatever came before it" (before: List<u8>) {
  var keyboard = Keyboard.new()
  _ = keyboard.push(each("", "\x1b", "\x1b[", "\x1b[200~", "\x1b]0;"))
  _ = keyboard.push(before)
  expect keyboard.push("\x03a") == [:signal(:interrupt), :event(:key(:char('a'), :plain))]
}

test "Esc is a key once nothing follows it" {
  var keyboard = Keyboard.new()
  expect keyboard.push("\x1b[A\x1b") == [:event(:key(:up, :plain))]
  expect keyboard.timeout() < 1s
  expect keyboard.flush() == [:event(:key(:escape, :plain))]
}
