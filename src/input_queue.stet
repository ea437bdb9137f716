// The input that's waiting for the service, whose terminal may have room for only part of it. It's
// made of entries, each of which is a line or a key that's sent by itself.

import ./keyboard { SignalKey }

// A Linux terminal handles this much unread input as it arrives, and silently cuts off a line
// that's longer.
pub const terminal_input_size = 4095

const end_of_input: u8 = 0x04

pub type InputQueue {
  pub readonly unsent: List<u8> = [],
  is_mid_entry: Bool = false,  // The service has taken just part of an entry.
  pub readonly sent: ProofOnly<List<u8>> = proof_only([]),  // All that the service has taken.
}
  // The service is never left with part of a line. Once it has some, the rest comes next.
  claim not ends_mid_entry(@sent + @unsent) and @is_mid_entry == ends_mid_entry(@sent)
  claim every method except [mark_sent] { @owed() == (old self).owed() }

pub fn InputQueue.new() -> InputQueue { InputQueue {} }

pub fn InputQueue.add_line(edit self, text: Str) { @unsent.extend("{text}\r") }
pub fn InputQueue.add_end_of_input(edit self) { @unsent.push(end_of_input) }

// As at a terminal, a signal key drops what was typed ahead of it, except for other such keys and
// the rest of a line that the service has part of. If no signal could be sent, the service gets the
// key itself. Returns how many bytes were dropped.
pub fn InputQueue.press_signal_key(edit self, key: SignalKey, was_signaled: Bool) -> Int {
  claim puts_signal_keys_first(old self, self, key, was_signaled)

  owed = if @is_mid_entry and @unsent.find_where(ends_entry) is some(end) { end + 1 } else { 0 }
  kept = concat([@unsent[..owed], @unsent[owed..].filter(is_signal_key)])
  dropped = @unsent.size - kept.size
  @unsent = kept
  if not was_signaled { @unsent.push(key.byte) }
  dropped
}

// Notes that the service has taken this many bytes from the front.
pub fn InputQueue.mark_sent(edit self, size: Size) {
  claim @sent + @unsent == old @sent + old @unsent

  if @unsent[..size].last() is some(byte) { @is_mid_entry = not ends_entry(byte) }
  @sent = proof_only(@sent + @unsent[..size])
  @unsent.remove_range(0, size)
}

fn ends_entry(byte: u8) -> Bool { byte == '\r' or byte == end_of_input or is_signal_key(byte) }

fn is_signal_key(byte: u8) -> Bool {
  byte == SignalKey.interrupt.byte or byte == SignalKey.quit.byte
}

spec fn ends_mid_entry(input: [u8]) -> Bool { input.last() is some(byte) and not ends_entry(byte) }

// The rest of the line that the service has part of, if there is one.
pub spec fn InputQueue.owed(self) -> [u8] {
  if ends_mid_entry(@sent) and @unsent.find_where(byte => ends_entry(byte)) is some(end) {
    @unsent[..end + 1]
  } else {
    []
  }
}

// No Ctrl-C is lost, whether it's this key or one that's still waiting to be sent. Nor does it wait
// behind anything else that was typed, apart from what's owed.
pub spec fn puts_signal_keys_first(
  before: InputQueue,
  after: InputQueue,
  key: SignalKey,
  was_signaled: Bool,
) -> Bool {
  after.unsent.count_of(0x03)
      == before.unsent.count_of(0x03) + Int(key is :interrupt and not was_signaled)
    and (every byte in after.unsent[after.owed().size..] { byte == 0x03 or byte == 0x1c })
}
