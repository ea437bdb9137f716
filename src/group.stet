// The command's process group, as the keeper sees it. The command is its leader, and the rest of it
// may outlive the command.

import exec
import tasks
import unix { ProcessControl }

// How a process ended: with a code, or by a signal.
pub type Exit = exited(Int) | killed(Int)

// The code that a shell would report.
pub fn Exit.code(self) -> u8 {
  match self {
    :exited(code) => u8(code)
    :killed(signal) => u8(128 + signal)
  }
}

pub type Group { id: Int, leader: exec.Child }

pub fn Group.led_by(take leader: exec.Child) -> Group { Group { id: Exec.pid(leader), leader } }

// Returns none if the wait is canceled.
pub fn Group.wait_for_leader(self) -> Exit? {
  loop {
    match Exec.wait(@leader) {
      :exited(code) => return :exited(code)
      :killed(signal) => return :killed(signal)
      // No shell is there to resume a command that has suspended itself.
      :stopped(signal) => if signal == unix.SignalKind.tstp.number { @signal(:cont) }
      :closed => panic("the command is waited for only until it ends")
      :timed_out | :canceled | :malformed => return none
    }
  }
}

// How long the rest of the group may outlive the command, before the keeper's exit hangs up on it.
const time_to_finish = 5s

pub fn Group.let_finish(self) {
  _ = tasks.limit_waits(time_to_finish, () => @wait_until_empty())
}

const time_to_stop = 5s

// SIGKILL takes a moment, and doesn't reach another user's process at all.
const time_to_die = 1s

// Asks every process to stop, and kills those that haven't in time. Returns how the leader ended,
// which is `earlier_exit` if it has already.
pub fn Group.stop(self, earlier_exit: Exit?) -> Exit {
  @signal(:term)
  @signal(:cont)  // A paused process only sees SIGTERM once it's woken.
  (timely_exit, is_empty) = tasks.limit_waits(
    time_to_stop,
    () => (earlier_exit else @wait_for_leader(), @wait_until_empty()),
  )

  if not is_empty { @signal(:kill) }
  exit = timely_exit else @kill_leader()
  _ = tasks.limit_waits(time_to_die, () => @wait_until_empty())
  exit
}

// A signal to the group isn't enough, since the leader may have left it.
fn Group.kill_leader(self) -> Exit {
  _ = Exec.signal(@leader, :kill, false)
  @wait_for_leader() else panic("nothing cancels this wait")
}

// It fails only if no process is left that this one may signal.
fn Group.signal(self, signal: unix.SignalKind) { _ = ProcessControl.signal_group(@id, signal) }

const empty_check_time = 20ms

// Returns false if the wait is canceled.
fn Group.wait_until_empty(self) -> Bool {
  loop {
    reap_orphans()

    // Signal 0 can't be sent from here, so this asks by one that's ignored by default.
    if ProcessControl.signal_group(@id, :urg) is :failed(:missing) { return true }
    if tasks.sleep(empty_check_time) is not :woke { return false }
  }
}

pub fn reap_orphans() {
  while Exec.reap() is :exited(_, _) | :killed(_, _) {}
}
