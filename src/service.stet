// The service, running on a pseudo-terminal of its own.

import exec
import net
import system
import tasks
import unix { ProcessControl }
import ./keeper { Role }

// The child is the keeper, which ends with the command's exit code.
pub type Service { child: exec.Child, terminal: net.ConnId, end_notice: net.Conn }

pub type StartError = not_runnable | failed(system.FsError) | no_keeper(system.FsError)

pub type Exit = exited(Int) | killed(Int)

// `size` is (columns, rows).
pub fn Service.start(program: Setting, arguments: [Text], size: (Int, Int)) -> Service {
  var modes = exec.TerminalModes {}

  // What's read has to be just what the service wrote, with no echo and no added carriage returns.
  // Nothing that's typed may pause that output, or throw away the part that hasn't been read.
  modes.set([:echo, :opost, :ixon], false)
  modes.set([:noflsh], true)

  options = exec.Start {
    input: :terminal,
    output: :terminal,
    error: :terminal,
    columns: size.0,
    rows: size.1,
    terminal_modes: modes,
    settings: [exec.EnvVar { name: "TERM", value: "dumb" }],  // It can't move the cursor.
  }

  (child, end_notice) = start_keeper([copy Str(program)] + arguments, options)
  terminal = Exec.stream(child, :input) else panic("the input is a terminal")
  Service { child, terminal, end_notice }
}

// This is as long as `exec.start` waits.
const time_to_start = 30s

// Returns once the command is running, with the pipe on which the keeper says that it has ended.
fn start_keeper(command: [Text], options: exec.Start) -> (exec.Child, net.Conn) {
  (report, report_writer) = new_pipe()
  (end_notice, notice_writer) = new_pipe()
  writers = [report_writer.id(), notice_writer.id()]
  child = Role.keeper.start(command, writers, options) catch cause {
    fail StartError.no_keeper(cause)
  }

  Net.close(report_writer)
  Net.close(notice_writer)

  // A signal mustn't end this wait, or a command that has just started would be killed outright.
  name = tasks.uncanceled(time_to_start, () => report.next()) else return (child, end_notice)
  cause = system.FsError.from_name(name.utf8_lossy()) else panic("a report is a cause's name")
  fail if cause is :invalid { StartError.not_runnable } else { StartError.failed(cause) }
}

fn new_pipe() -> (net.Conn, net.Conn) {
  match Exec.pipe() {
    :ok(reading, writing) => (reading, writing)
    :failed(cause) => fail StartError.no_keeper(cause)
  }
}

// A pseudo-terminal gives no more than this at a time.
const read_size = 4096

// Returns what arrives within `wait`, which may be nothing.
pub fn Service.read(self, wait: Duration) -> List<u8> {
  var bytes = List<u8>()
  if tasks.limit_waits(wait, () => Net.read(@terminal, edit bytes, read_size)) is :closed
      | :malformed {
    _ = tasks.sleep(wait)  // Nobody has the terminal open, but the service may open it again.
  }

  bytes
}

// This is far more than a pseudo-terminal holds.
const max_leftover_bytes = 1 << 20

// Returns what the service left unread when it exited. It doesn't wait for the end of the output,
// since a process that the service left running may keep the terminal open for good.
pub fn Service.read_leftovers(self) -> List<u8> {
  var bytes = List<u8>()
  while bytes.size < max_leftover_bytes {
    if Net.read_some(@terminal, edit bytes, read_size) is :ok(0) | :closed | :broken { break }
  }

  bytes
}

// Returns how many of the bytes the service had room for. It never waits.
pub fn Service.write(self, bytes: [u8]) -> Size {
  @turn_off_echo()
  if Net.write_some(@terminal, bytes) is :sent(size) { size } else { 0 }
}

// An echo can't be told from what the service prints. It isn't turned on again after a write, since
// the terminal may not have handled that input yet.
pub fn Service.turn_off_echo(self) {
  // Either call fails only if the service is gone.
  :ok(found) = Exec.modes(@terminal) else return
  var modes = copy found
  modes.set([:echo, :echonl], false)
  if modes != found { _ = Exec.set_modes(@terminal, modes) }
}

// Does what the terminal would do at a signal key. Writing the key wouldn't be enough, since it
// would wait behind any input that the service hasn't read. Returns false if the service reads that
// key for itself, or can't be signaled, as when it runs as another user.
pub fn Service.signal_foreground(self, key: u8) -> Bool {
  Exec.modes(@terminal) is :ok(modes)
    and signal_for(key, modes) is some(signal)
    and Exec.foreground(@terminal) is :ok(group)
    and group > 1
    and ProcessControl.signal_group(group, signal) is :done
}

fn signal_for(key: u8, modes: exec.TerminalModes) -> unix.SignalKind? {
  if not modes.has(:isig) { return none }
  if key == modes.character(:intr) { return :int }
  if key == modes.character(:quit) { :quit } else { none }
}

pub fn Service.resize(self, size: (Int, Int)) {
  // It fails only if the service is gone.
  _ = Exec.resize(@terminal, rows: size.1, columns: size.0)
}

// Returns true once the command has ended by itself, while the rest of its group may still be
// running. Returns false if the keeper ends without saying so, or the wait is canceled.
pub fn Service.wait_for_command(self) -> Bool {
  (@end_notice.next() catch _ { return false }) is not none
}

// Returns none if the wait is canceled.
pub fn Service.wait(self) -> Exit? {
  match exec.wait_for_end(@child) {
    :exited(code) => :exited(code)
    :killed(signal) => :killed(signal)
    :timed_out => none
    :gone => panic("the service is waited for only until it ends")
  }
}

// Has the keeper stop the command's process group. The task mustn't be canceled.
pub fn Service.stop(self) -> Exit {
  _ = Exec.signal(@child, :term, false)
  _ = Exec.signal(@child, :cont, false)  // It may have been paused along with the service.
  @wait() else panic("nothing cancels this wait")
}

// The code that a shell would report.
pub fn Exit.code(self) -> u8 {
  match self {
    :exited(code) => u8(code)
    :killed(signal) => u8(128 + signal)
  }
}
