// The service, running on a pseudo-terminal of its own. The command is the one process that the
// user named, and the service is that and the rest of its process group. The keeper is no part of
// it.

import exec
import net
import tasks
import unix { ProcessControl }
import ./keeper { Keeper }

pub type Service { pub readonly keeper: Keeper, terminal: net.ConnId }

// `size` is (columns, rows).
pub fn Service.start(program: Setting, arguments: [Text], size: (Int, Int)) -> Service {
  var modes = exec.TerminalModes {}

  // What's read has to be just what the service wrote, with no echo and no added carriage returns.
  // Nothing that's typed may pause that output, or throw away the part that hasn't been read.
  modes.set([:echo, :opost, :ixon], false)
  modes.set([:noflsh], true)

  options = exec.Start {
    input: :terminal,
    output: :terminal,
    error: :terminal,
    columns: size.0,
    rows: size.1,
    terminal_modes: modes,
    settings: [exec.EnvVar { name: "TERM", value: "dumb" }],  // It can't move the cursor.
  }

  keeper = Keeper.start([copy Str(program)] + arguments, options)
  terminal = Exec.stream(keeper.process, :input) else panic("the input is a terminal")
  Service { keeper, terminal }
}

// A pseudo-terminal gives no more than this at a time.
const read_size = 4096

// Returns what arrives within `wait`, which may be nothing.
pub fn Service.read(self, wait: Duration) -> List<u8> {
  var bytes = List<u8>()
  if tasks.limit_waits(wait, () => Net.read(@terminal, edit bytes, read_size)) is :closed
      | :malformed {
    _ = tasks.sleep(wait)  // Nobody has the terminal open, but the service may open it again.
  }

  bytes
}

// This is far more than a pseudo-terminal holds.
const max_leftover_bytes = 1 << 20

// Returns what the service left unread when the keeper ended. It doesn't wait for the end of the
// output, since a process that the service left running may keep the terminal open for good.
pub fn Service.read_leftovers(self) -> List<u8> {
  var bytes = List<u8>()
  while bytes.size < max_leftover_bytes {
    if Net.read_some(@terminal, edit bytes, read_size) is :ok(0) | :closed | :broken { break }
  }

  bytes
}

// Returns how many of the bytes the service had room for. It never waits.
pub fn Service.write(self, bytes: [u8]) -> Size {
  if Net.write_some(@terminal, bytes) is :sent(size) { size } else { 0 }
}

pub fn Service.turn_off_echo(self) {
  // Either call fails only if the service is gone.
  :ok(found) = Exec.modes(@terminal) else return
  var modes = copy found
  modes.set([:echo, :echonl], false)
  if modes != found { _ = Exec.set_modes(@terminal, modes) }
}

// Does what the terminal would do at a signal key. Writing the key wouldn't be enough, since it
// would wait behind any input that the service hasn't read. Returns false if the service reads that
// key for itself, or can't be signaled, as when it runs as another user.
pub fn Service.signal_foreground(self, key: u8) -> Bool {
  Exec.modes(@terminal) is :ok(modes)
    and signal_for(key, modes) is some(signal)
    and Exec.foreground(@terminal) is :ok(group)
    and group > 1
    and ProcessControl.signal_group(group, signal) is :done
}

fn signal_for(key: u8, modes: exec.TerminalModes) -> unix.SignalKind? {
  if not modes.has(:isig) { return none }
  if key == modes.character(:intr) { return :int }
  if key == modes.character(:quit) { :quit } else { none }
}

pub fn Service.resize(self, size: (Int, Int)) {
  // It fails only if the service is gone.
  _ = Exec.resize(@terminal, rows: size.1, columns: size.0)
}
