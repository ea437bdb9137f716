// The keeper is a second copy of this program, which leads the session of the service's terminal.
// Linux hangs up on a terminal's foreground job when that leader exits. If the command led it, a
// start script that ended would cut short the service behind it, or a filter of its own output.
//
// The keeper's child is the launcher, which takes the foreground and then becomes the command. So
// the command leads a process group of its own, and never runs in the background.

import exec
import net
import sockets
import system
import tasks
import unix { Process, ProcessControl }
import ./service { Exit }
import ./stop_signals

// A copy knows its role by the name that it was started under.
pub table Role | process_name: Setting {
  keeper       | "flood-keeper"
  launcher     | "flood-launcher"
}

pub fn own_role() -> Role? {
  :ok(name) = Process.program_name() else return none
  Role.all.first_where(role => role.process_name == name)
}

// Starts a copy in this role. If the command can't be run, the name of the cause is written to the
// first pipe. The copies close that once it's running. A keeper has a second pipe, on which it says
// when the command has ended.
pub fn Role.start(self, command: [Text], pipes: [net.ConnId], options: exec.Start) -> exec.Child {
  match exec.start("/proc/self/exe -- {exec.any_argument(command)}", exec.Start {
    ..options,
    input_permit: exec.any_input(),
    argv0: @process_name,
    extra_fds: pipes,
  }) {
    :started(child) => child
    :not_runnable => fail system.FsError.invalid
    :failed(cause) => fail cause
  }
}

// This is a copy's main. It returns the code that a shell would report for the command.
pub fn Role.run(self, program: Setting, arguments: [Text]) -> u8 {
  :ok(report) = Exec.inherited("3") else panic("a copy is started with a pipe for its report")
  match self {
    :keeper => keep([copy Str(program)] + arguments, report)
    :launcher => report_failure(report, launch(program, arguments))
  }
}

fn report_failure(report: net.Conn, cause: system.FsError) -> u8 {
  report.add(cause.name) catch _ {}  // The relay has gone.
  1
}

// Returns only if it fails.
fn launch(program: Setting, arguments: [Text]) -> system.FsError {
  terminal = match Exec.standard_stream(:input) {
    :ok(stream) => stream
    :failed(cause) => return cause
  }

  if Exec.reclaim_foreground(terminal) is :failed(cause) { return cause }
  exec.replace(exec.any_program(program, arguments))
}

// Runs the command until its group ends by itself, or until a signal asks for that to be stopped.
fn keep(command: [Text], report: net.Conn) -> u8 {
  :ok(end_notice) = Exec.inherited("4") else panic("a keeper is started with two pipes")
  sockets.receive_signals(stop_signals.all + [:chld], signals => {
    // A process stays in its group until it's reaped, and init may never do that.
    if Exec.adopt_orphans() is :failed(cause) { return report_failure(report, cause) }

    options = exec.Start { input: :inherit, output: :inherit, error: :inherit, group: :new_group }
    leader = Role.launcher.start(command, [report.id()], options) catch cause {
      return report_failure(report, cause)
    }

    Net.close(report)
    group = Group { id: Exec.pid(leader), leader }
    (own_exit, was_told_to_stop) = tasks.cancel_when(
      () => (group.wait_for_end(end_notice), tasks.is_canceled()),
      () => {
        while signals.next() is some(:chld) { reap_orphans() }
      },
    )

    if own_exit is some(exit) and not was_told_to_stop { return exit.code() }
    group.stop(own_exit).code()
  })
}

fn reap_orphans() {
  while Exec.reap() is :exited(_, _) | :killed(_, _) {}
}

// The command's process group, which may outlive the command.
type Group { id: Int, leader: exec.Child }

// Returns none if the wait is canceled.
fn Group.wait_for_leader(self) -> Exit? {
  loop {
    match Exec.wait(@leader) {
      :exited(code) => return :exited(code)
      :killed(signal) => return :killed(signal)
      // No shell is there to resume a command that has suspended itself.
      :stopped(signal) => if signal == unix.SignalKind.tstp.number { @signal(:cont) }
      :closed => panic("the command is waited for only until it ends")
      :timed_out | :canceled | :malformed => return none
    }
  }
}

// How long the rest of the group may outlive the command, before the keeper's exit hangs up on it.
const time_to_finish = 5s

// Returns how the leader ended, or none if the wait is canceled before that.
fn Group.wait_for_end(self, end_notice: net.Conn) -> Exit? {
  exit = try @wait_for_leader()
  end_notice.add("ended") catch _ {}  // The relay has gone.
  _ = tasks.limit_waits(time_to_finish, () => @wait_until_empty())
  exit
}

const time_to_stop = 5s

// SIGKILL takes a moment, and doesn't reach another user's process at all.
const time_to_die = 1s

// Asks every process to stop, and kills those that haven't in time. Returns how the leader ended,
// which is `earlier_exit` if it has already.
fn Group.stop(self, earlier_exit: Exit?) -> Exit {
  @signal(:term)
  @signal(:cont)  // A paused process only sees SIGTERM once it's woken.
  (timely_exit, is_empty) = tasks.limit_waits(
    time_to_stop,
    () => (earlier_exit else @wait_for_leader(), @wait_until_empty()),
  )

  if not is_empty { @signal(:kill) }
  exit = timely_exit else @kill_leader()
  _ = tasks.limit_waits(time_to_die, () => @wait_until_empty())
  exit
}

// A signal to the group isn't enough, since the leader may have left it.
fn Group.kill_leader(self) -> Exit {
  _ = Exec.signal(@leader, :kill, false)
  @wait_for_leader() else panic("nothing cancels this wait")
}

// It fails only if no process is left that this one may signal.
fn Group.signal(self, signal: unix.SignalKind) { _ = ProcessControl.signal_group(@id, signal) }

const empty_check_time = 20ms

// Returns false if the wait is canceled.
fn Group.wait_until_empty(self) -> Bool {
  loop {
    reap_orphans()

    // Signal 0 can't be sent from here, so this asks by one that's ignored by default.
    if ProcessControl.signal_group(@id, :urg) is :failed(:missing) { return true }
    if tasks.sleep(empty_check_time) is not :woke { return false }
  }
}
