import cli
import io
import system
import time
import ./folding { Folder }
import ./lines { Splitter }
import ./service { Service, StartError }
import ./transcript { Transcript }

// Runs COMMAND, folds its repeated messages into counters, and keeps all its output in a log.
data Options {
  log: cli.File?,        // the log to add to, in place of a new flood-TIME.log in this folder
  command: cli.Setting,  // the service to run
  arguments: cli.Rest,   // its arguments
}

Options is cli.Cli {
  log as "-l --log FILE", command as "COMMAND", arguments as "ARGUMENT"
}

// Other codes are the service's. These are the ones that env and timeout use.
const relay_failed: u8 = 125
const cannot_run: u8 = 126
const not_found: u8 = 127

fn main() -> u8 {
  options = cli.read<Options>("flood") catch e { return cli.report(e) }
  relay(options) catch e {
    name = options.command.text()
    return match e {
      StartError(:failed(:missing)) => io.report(not_found, "flood: {name}: no such command")
      StartError(:failed(cause)) => io.report(cannot_run, "flood: {name}: {cause}")
      StartError(:not_runnable) => io.report(cannot_run, "flood: {name}: not a program")
      else => io.report(relay_failed, "flood: {e}")
    }
  }
}

fn relay(options: Options) -> u8 {
  var transcript = Transcript.open(options.log?.path() else default_log(Clock.now()))
  service = Service.start(options.command.setting(), options.arguments.texts(), (80, 24))
  var splitter = Splitter.new(), folder = Folder.new()
  while service.read(forever) is some(bytes) {
    transcript.add(bytes)
    for piece in splitter.push(bytes) { folder.receive(piece, Clock.monotonic()) }
    for line in folder.take_unprinted() { Console.print(line.text) }
  }

  transcript.sync()
  (service.wait() else panic("nothing cancels this")).code()
}

fn default_log(now: Moment) -> Path {
  stamp = time.format_ms(now).replace(":", "")
  "./flood-{stamp}.log"
}
