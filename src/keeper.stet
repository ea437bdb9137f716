// The keeper is a second copy of this program, which leads the session of the service's terminal.
// Linux hangs up on a terminal's foreground job when that leader exits. If the command led it, a
// start script that ended would cut short the service behind it, or a filter of its own output.
//
// The keeper's child is the launcher, which takes the foreground and then becomes the command. So
// the command leads a process group of its own, and never runs in the background.

import exec
import net
import sockets
import system
import tasks
import unix { Process }
import ./group { Exit, Group, reap_orphans }
import ./stop_signals

// A copy knows its role by the name that it was started under.
pub table Role | process_name: Setting {
  keeper       | "flood-keeper"
  launcher     | "flood-launcher"
}

pub fn own_role() -> Role? {
  :ok(name) = Process.program_name() else return none
  Role.all.first_where(role => role.process_name == name)
}

// A copy inherits these pipes, which are numbered from 3 in the order that `Role.start` is given
// them. If the command can't be run, the name of the cause is written to the report pipe, which the
// copies close once it's running. Only a keeper has the second, on which it says that the command
// has ended.
const report_fd: Setting = "3"
const end_notice_fd: Setting = "4"

// Starts a copy in this role.
fn Role.start(self, command: [Text], pipes: [net.ConnId], options: exec.Start) -> exec.Child {
  match exec.start("/proc/self/exe -- {exec.any_argument(command)}", exec.Start {
    ..options,
    input_permit: exec.any_input(),
    argv0: @process_name,
    extra_fds: pipes,
  }) {
    :started(child) => child
    :not_runnable => fail system.FsError.invalid
    :failed(cause) => fail cause
  }
}

// ---- In the relay ----

pub type Keeper { pub readonly process: exec.Child, end_notice: net.Conn }

pub type StartError = not_runnable | failed(system.FsError) | no_keeper(system.FsError)

// This is as long as `exec.start` waits.
const time_to_start = 30s

// Returns once the command is running.
pub fn Keeper.start(command: [Text], options: exec.Start) -> Keeper {
  (report, report_writer) = new_pipe()
  (end_notice, notice_writer) = new_pipe()
  writers = [report_writer.id(), notice_writer.id()]
  process = Role.keeper.start(command, writers, options) catch cause {
    fail StartError.no_keeper(cause)
  }

  Net.close(report_writer)
  Net.close(notice_writer)

  // A signal mustn't end this wait, or a command that has just started would be killed outright.
  name = tasks.uncanceled(time_to_start, () => report.next())
    else return Keeper { process, end_notice }
  cause = system.FsError.from_name(name.utf8_lossy()) else panic("a report is a cause's name")
  fail if cause is :invalid { StartError.not_runnable } else { StartError.failed(cause) }
}

fn new_pipe() -> (net.Conn, net.Conn) {
  match Exec.pipe() {
    :ok(reading, writing) => (reading, writing)
    :failed(cause) => fail StartError.no_keeper(cause)
  }
}

// Returns true once the command has ended by itself, while the rest of its group may still be
// running. Returns false if the keeper ends without saying so, or the wait is canceled.
pub fn Keeper.wait_for_command(self) -> Bool {
  (@end_notice.next() catch _ { return false }) is not none
}

// The keeper ends once the rest of the group has too, or has run out of time. Its exit code is the
// one that a shell would report for the command. Returns none if the wait is canceled.
pub fn Keeper.wait(self) -> Exit? {
  match exec.wait_for_end(@process) {
    :exited(code) => :exited(code)
    :killed(signal) => :killed(signal)
    :timed_out => none
    :gone => panic("the keeper is waited for only until it ends")
  }
}

// Has the keeper stop the command's group, and waits for it. The task mustn't be canceled.
pub fn Keeper.stop_service(self) -> Exit {
  _ = Exec.signal(@process, :term, false)
  _ = Exec.signal(@process, :cont, false)  // It may have been paused along with the service.
  @wait() else panic("nothing cancels this wait")
}

// ---- In the keeper and the launcher ----

// This is a copy's main. It returns the code that a shell would report for the command.
pub fn Role.run(self, program: Setting, arguments: [Text]) -> u8 {
  :ok(report) = Exec.inherited(report_fd) else panic("a copy is started with a pipe for its report")
  match self {
    :keeper => keep([copy Str(program)] + arguments, report)
    :launcher => report_failure(report, launch(program, arguments))
  }
}

fn report_failure(report: net.Conn, cause: system.FsError) -> u8 {
  report.add(cause.name) catch _ {}  // The relay has gone.
  1
}

// Returns only if it fails.
fn launch(program: Setting, arguments: [Text]) -> system.FsError {
  terminal = match Exec.standard_stream(:input) {
    :ok(stream) => stream
    :failed(cause) => return cause
  }

  if Exec.reclaim_foreground(terminal) is :failed(cause) { return cause }
  exec.replace(exec.any_program(program, arguments))
}

// Runs the command until its group ends by itself, or until a signal asks for that to be stopped.
fn keep(command: [Text], report: net.Conn) -> u8 {
  :ok(end_notice) = Exec.inherited(end_notice_fd) else panic("a keeper is started with two pipes")
  sockets.receive_signals(stop_signals.all + [:chld], signals => {
    // A process stays in its group until it's reaped, and init may never do that.
    if Exec.adopt_orphans() is :failed(cause) { return report_failure(report, cause) }

    options = exec.Start { input: :inherit, output: :inherit, error: :inherit, group: :new_group }
    leader = Role.launcher.start(command, [report.id()], options) catch cause {
      return report_failure(report, cause)
    }

    Net.close(report)
    group = Group.led_by(leader)
    (own_exit, was_told_to_stop) = tasks.cancel_when(
      () => (wait_for_service(group, end_notice), tasks.is_canceled()),
      () => {
        while signals.next() is some(:chld) { reap_orphans() }
      },
    )

    if own_exit is some(exit) and not was_told_to_stop { return exit.code() }
    group.stop(own_exit).code()
  })
}

// Returns how the command ended, or none if the wait is canceled before that.
fn wait_for_service(group: Group, end_notice: net.Conn) -> Exit? {
  exit = try group.wait_for_leader()
  end_notice.add("ended") catch _ {}  // The relay has gone.
  group.let_finish()
  exit
}
