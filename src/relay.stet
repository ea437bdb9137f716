// The tasks that connect the service, the log and the terminal to the session. Each waits for just
// one of them, so a slow terminal or a slow disk holds up nothing else.

import io
import sockets
import tasks
import terminal
import unix
import extra/tui
import ./group { Exit }
import ./input_queue { terminal_input_size }
import ./keeper { Keeper }
import ./keyboard { Keyboard, SignalKey }
import ./results { Query, Results }
import ./search
import ./service { Service }
import ./session { Session }
import ./transcript { Transcript }

const frame_time = 25ms

// How long an idle screen goes between frames, which keeps its rates current.
const idle_frame_time = 1s

// How often the read of a silent service stops to see whether the keeper has ended.
const exit_check_time = 100ms

// How soon input is offered again to a service that had no room for it.
const resend_time = 20ms

// How long a stalled terminal can hold up a relay that a signal has told to end.
const abandoned_write_time = 1s

// After a signal, the relay is killed if it hasn't finished in this time.
pub const shutdown_time = 15s

const log_retry_time = 1s

// How many bytes of output are folded between two chances to read the keyboard.
const batch_size = 256

const needs_sending = tasks.Notify.new()
const needs_drawing = tasks.Notify.new()
const search_changed = tasks.Notify.new()
const progressed = tasks.Notify.new()

// The relay goes through these in order, though it may skip one.
type Stage =
  | running
  | command_ended  // The rest of its group may still be running.
  | keeper_ended   // The group has gone too, or has run out of time.
  | drained        // All the output has been read.

type State {
  session: Session,
  stage: Stage = :running,
  has_changed: Bool = true,
  was_abandoned: Bool = false,  // A signal has come, or the terminal has gone.
}

shared port Relay = State {
  receive,
  press,
  press_signal_key,
  unsent,
  mark_sent,
  resize,
  set_alarm,
  wanted_search,
  wants_search,
  show_progress,
  show_results,
  draw,
  close,
  has_room,
  is_stale,
  reach,
  has_reached,
  abandon,
  is_abandoned,
  is_quitting,
}

// Returns once the service has ended, and all its output has been logged and drawn. A cancel, as at
// SIGTERM, stops the service, and its last words are still logged. So does one of `signals`, which
// is then returned.
pub fn run(
  service: Service,
  edit transcript: Transcript,
  screen: terminal.Screen,
  signals: sockets.SignalQueue,
) -> (Exit, unix.SignalKind?) {
  // No other task may take output or frames, or the claims of these two would miss them.
  claim never uses Service.read except [drain]
  claim never uses Service.read_leftovers except [drain]
  claim never uses Session.receive except [drain]
  claim never uses Transcript.add except [drain]
  claim never uses tui.InPlace.draw except [paint]

  var session = Session.new(screen.size(), terminal.palette(:output), Clock.monotonic())
  session.note("the complete output is in {transcript.name()}")
  with Relay = State { session } {
    tasks.race(
      () => tasks.uncanceled(forever, () => run_tasks(service, edit transcript, screen)),
      () => abandon_at_signal(signals),
    )
  }
}

fn run_tasks(service: Service, edit transcript: Transcript, screen: terminal.Screen) -> Exit {
  (_, exit, _) = tasks.cancel_when(
    () => tasks.all(() => drain(service, edit transcript), () => supervise(service.keeper), paint),
    () => _ = tasks.all(
      () => read_keys(service),
      () => send_input(service),
      () => track_size(service, screen),
      () => if service.keeper.wait_for_command() { Relay.reach(:command_ended) },
      run_searches,
    ),
  )

  exit
}

// A cancel counts as a signal too, and its caller enforces the time limit.
fn abandon_at_signal(signals: sockets.SignalQueue) -> unix.SignalKind? {
  received = signals.next()
  Relay.abandon()
  if received is some(signal) and tasks.sleep(shutdown_time) is :woke {
    Signals.exit_with_signal(signal)
    tasks.quit(signal.exit_code())
  }

  received
}

fn drain(service: Service, edit transcript: Transcript) {
  // Nothing is shown or folded until it's in the log.
  claim before feed_session(output) { last Transcript.add(_, output) returned _ }
  claim never uses Relay.receive except [feed_session]

  // The log and the session both get all that's read, once and in order, unless the log is given
  // up.
  claim transcript.added == old transcript.added + output_fed()
  claim if transcript.failure is none { output_fed() == output_read() }
  claim never uses Net except [next_output]

  loop {
    (output, is_last) = next_output(service)

    // Once the log has been given up, the rest is still read, so that the service can finish
    // stopping.
    if transcript.failure is none and not output.is_empty() { pass_on(output, edit transcript) }
    if is_last { break }
    _ = tasks.yield_now()
  }

  transcript.sync() catch e { transcript.give_up("{e}") }
  Relay.reach(:drained)
}

spec fn output_read() -> [u8] {
  next_output.calls.flat_map(call => if call.result is some((output, _)) { output } else { [] })
}

spec fn output_fed() -> [u8] { Relay.receive.calls.flat_map(call => call.args.output) }

// Waits until the screen has room, and returns some output and whether it's the last.
fn next_output(service: Service) -> (List<u8>, Bool) {
  claim Service.read.calls.size + Service.read_leftovers.calls.size == 1
  claim if result.1 {
    any Service.read_leftovers returned output { output == result.0 }
  } else {
    any Service.read returned output { output == result.0 }
  }

  _ = progressed.wait_until(() => Relay.has_room())
  if Relay.has_reached(:keeper_ended) { return (service.read_leftovers(), true) }
  (service.read(exit_check_time), false)
}

// Logs the output, and then gives it to the session. While the log can't be written the service is
// kept waiting, so that nothing is lost. The log is only given up if the relay is told to quit.
fn pass_on(output: [u8], edit transcript: Transcript) {
  claim transcript.added == old transcript.added + output_fed()
  claim if transcript.failure is none { output_fed() == output }
  claim before Transcript.give_up(_, _) { last Relay.is_quitting returned true }

  loop {
    transcript.add(output) catch e {
      Relay.set_alarm("Output is held until the log can be written, or :quit. {e}")
      if Relay.is_quitting() { return transcript.give_up("{e}") }
      _ = progressed.wait_until(log_retry_time, () => Relay.is_quitting())
      continue
    }

    Relay.set_alarm(none)
    return feed_session(output)
  }
}

// Each line is compared with every counter, so with thousands of those, a whole read would keep
// Ctrl-C waiting.
fn feed_session(output: [u8]) {
  // The session gets just these bytes, each once and in order.
  claim output_fed() == output

  now = Clock.monotonic()
  for batch in output.chunks(batch_size) {
    Relay.receive(batch, now)
    _ = tasks.yield_now()
  }
}

fn supervise(keeper: Keeper) -> Exit {
  own_exit = tasks.cancel_when(
    () => keeper.wait(),
    () => _ = progressed.wait_until(() => Relay.is_quitting()),
  )
  exit = own_exit else keeper.stop_service()
  Relay.reach(:keeper_ended)
  exit
}

fn read_keys(service: Service) {
  var keyboard = Keyboard.new()
  while not tasks.is_canceled() {
    inputs = match tasks.limit_waits(keyboard.timeout(), () => Stdin.read(4096)) {
      :ok(bytes) => keyboard.push(bytes)
      :timed_out => keyboard.flush()
      :canceled => return
      :closed | :failed(_) | :malformed => return Relay.abandon()
    }

    for input in inputs {
      match input {
        :signal(key) =>
          Relay.press_signal_key(key, service.signal_foreground(key.byte), Clock.monotonic())
        :event(event) => Relay.press(event, Clock.monotonic())
      }
    }
  }
}

const echo_check_time = 100ms

// An echo can't be told from what the service prints, so it's turned off before each write. It's
// left off, since the terminal may not have handled that input yet. What the terminal has no room
// to handle would be echoed only when the service reads, so once that much has been sent, echo is
// also turned off between writes.
fn send_input(service: Service) {
  var total = 0
  while not tasks.is_canceled() {
    wait = if total > terminal_input_size { echo_check_time } else { forever }
    has_input = needs_sending.wait_until(wait, () => not Relay.unsent().is_empty())
    service.turn_off_echo()
    if not has_input { continue }

    size = service.write(Relay.unsent())
    Relay.mark_sent(size)
    total += size
    if not Relay.unsent().is_empty() { _ = tasks.sleep(resend_time) }
  }
}

fn track_size(service: Service, screen: terminal.Screen) {
  while screen.wait_for_resize() {
    service.resize(screen.size())
    Relay.resize(screen.size())
  }
}

// An abandoned search is canceled, so that nothing waits for its read of a slow disk.
fn run_searches() {
  while search_changed.wait_for_item(() => Relay.wanted_search()) is :ok((number, query)) {
    tasks.cancel_when(
      () => if search.run(query, percent => Relay.show_progress(number, percent)) is some(found) {
        Relay.show_results(number, found)
      },
      () => _ = search_changed.wait_until(() => not Relay.wants_search(number)),
    )
  }
}

// Frames are still made after the terminal is lost, so that the service is never left waiting for
// it.
fn paint() {
  // Each frame is written once, before the next is made, and so is the closing one, unless the
  // terminal is lost.
  claim before write_to_terminal(text) {
    write_to_terminal.calls.size + 1 == Relay.draw.calls.size + Relay.close.calls.size
      and if Relay.close called {
        last Relay.close returned frame and frame == text
      } else {
        last Relay.draw returned frame and frame == text
      }
  }

  claim write_to_terminal returned false
    or (Relay.close.calls.size == 1 and write_to_terminal.calls.size == Relay.draw.calls.size + 1)

  claim before Relay.close(_) { Relay.has_reached(:drained) returned true }

  var has_terminal = true
  while not Relay.has_reached(:drained) {
    invariant if has_terminal {
      write_to_terminal.calls.size == Relay.draw.calls.size
    } else {
      write_to_terminal returned false
    }

    frame = Relay.draw(Clock.monotonic())
    if has_terminal { has_terminal = write_to_terminal(frame) }
    if not has_terminal { Relay.abandon() }
    _ = tasks.sleep(frame_time)
    _ = needs_drawing.wait_until(idle_frame_time, () => Relay.is_stale())
  }

  if has_terminal { _ = write_to_terminal(Relay.close(Clock.monotonic())) }
}

// Waits for as long as the terminal takes, unless the relay has been abandoned.
fn write_to_terminal(text: Str) -> Bool {
  claim if result { io.write_stdout(text) returned _ }

  tasks.cancel_when(
    () => io.write_stdout(text),
    () => {
      _ = progressed.wait_until(() => Relay.is_abandoned())
      _ = tasks.sleep(abandoned_write_time)
    },
  ) catch _ {
    return false
  }

  true
}

fn State.receive(edit self, output: [u8], now: MonotonicTime) {
  claim Session.receive(_, output) called and Session.receive.calls.size == 1

  @session.receive(output, now)
  @redraw()
}

fn State.press(edit self, event: tui.Event, now: MonotonicTime) {
  @session.press(event, now)
  progressed.wake_all()
  needs_sending.wake_all()
  search_changed.wake_all()
  @redraw()
}

fn State.press_signal_key(edit self, key: SignalKey, was_signaled: Bool, now: MonotonicTime) {
  @session.press_signal_key(key, was_signaled, now)
  needs_sending.wake_all()
  @redraw()
}

fn State.unsent(self) -> List<u8> { @session.input.unsent }
fn State.mark_sent(edit self, size: Size) { @session.mark_sent(size) }

fn State.resize(edit self, size: (Int, Int)) {
  @session.resize(size)
  @redraw()
}

fn State.set_alarm(edit self, take alarm: Text?) {
  @session.set_alarm(alarm)
  @redraw()
}

fn State.wanted_search(self) -> (Int, Query)? { @session.wanted_search() }
fn State.wants_search(self, number: Int) -> Bool { @session.wants_search(number) }

fn State.show_progress(edit self, number: Int, percent: Int) {
  @session.show_progress(number, percent)
  @redraw()
}

fn State.show_results(edit self, number: Int, take found: Results) {
  @session.show_results(number, found)
  @redraw()
}

fn State.draw(edit self, now: MonotonicTime) -> Text {
  claim Session.draw.calls.size == 1 and (any Session.draw returned frame { frame == result })

  @has_changed = false
  progressed.wake_all()
  @session.draw(now)
}

fn State.close(edit self, now: MonotonicTime) -> Text {
  claim Session.close.calls.size == 1 and (any Session.close returned frame { frame == result })

  @session.close(now)
}

// A service that's being stopped or has outlived its command has only a few seconds, so it mustn't
// spend them waiting.
fn State.has_room(self) -> Bool {
  @session.has_room() or @session.is_quitting or @has_reached(:command_ended)
}

fn State.is_stale(self) -> Bool { @has_changed }
fn State.has_reached(self, stage: Stage) -> Bool { Int(@stage) >= Int(stage) }

fn State.reach(edit self, stage: Stage) {
  if not @has_reached(stage) { @stage = stage }
  progressed.wake_all()
  @redraw()
}

fn State.abandon(edit self) {
  if replace(edit @was_abandoned, true) { return }
  @session.quit()
  progressed.wake_all()
  @redraw()
}

fn State.is_abandoned(self) -> Bool { @was_abandoned }
fn State.is_quitting(self) -> Bool { @session.is_quitting }

fn State.redraw(edit self) {
  @has_changed = true
  needs_drawing.wake_all()
}
