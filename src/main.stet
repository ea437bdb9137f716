import cli
import io
import system
import terminal
import time
import ./keeper { StartError }
import ./relay
import ./service { Service }
import ./stop_signals
import ./transcript { Transcript }

// Runs COMMAND, folds its repeated messages into counters, and keeps all its output in a log.
data Options {
  log: cli.File?,        // the log to add to, in place of a new flood-TIME.log in this folder
  command: cli.Setting,  // the service to run
  arguments: cli.Rest,   // its arguments
}

Options is cli.Cli {
  log as "-l --log FILE", command as "COMMAND", arguments as "ARGUMENT"
}

// Other codes are the service's. These are the ones that env and timeout use.
const relay_failed: u8 = 125
const cannot_run: u8 = 126
const not_found: u8 = 127

fn main() -> u8 {
  options = cli.read<Options>("flood") catch e { return cli.report(e) }
  if keeper.own_role() is some(role) {
    return role.run(options.command.setting(), options.arguments.texts())
  }

  run(options) catch e {
    name = options.command.text()
    return match e {
      StartError(:failed(:missing)) => io.report(not_found, "flood: {name}: no such command")
      StartError(:failed(cause)) => io.report(cannot_run, "flood: {name}: {cause}")
      StartError(:not_runnable) => io.report(cannot_run, "flood: {name}: not a program")
      StartError(:no_keeper(cause)) =>
        io.report(cannot_run, "flood: can't start its helper process: {cause}")
      else => io.report(relay_failed, "flood: {e}")
    }
  }
}

fn run(options: Options) -> u8 {
  if not (Terminal.is_terminal(:input) and Terminal.is_terminal(:output)) {
    fail terminal.NoTerminal {}
  }

  var transcript = Transcript.open(options.log?.path() else default_log(Clock.now()))
  (exit, received) = stop_signals.in_place(relay.shutdown_time, (screen, signals) => {
    service = Service.start(options.command.setting(), options.arguments.texts(), screen.size())
    (service_exit, queued) = relay.run(service, edit transcript, screen, signals)

    // Called this early, it also limits the wait to restore a stalled terminal.
    if queued is some(signal) { Signals.exit_with_signal(signal) }
    service_exit
  })

  if received is some(signal) { Signals.exit_with_signal(signal) }
  if transcript.failure is some(why) {
    return io.report(relay_failed, "flood: the log is incomplete: {system.unquoted_line(why)}")
  }

  exit.code()
}

fn default_log(now: Moment) -> Path {
  stamp = time.format_ms(now).replace(":", "")
  "./flood-{stamp}.log"
}
