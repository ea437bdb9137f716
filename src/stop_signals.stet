// The signals that stop the relay cleanly.

import sockets
import terminal
import unix { SignalKind }

const harmless: List<SignalKind> = [:chld, :cont, :tstp, :winch]

// All that would end a program, and that it can catch.
pub const all: List<SignalKind> =
  SignalKind.all.filter(signal => signal.can_be_received and not harmless.has(signal))

const queued: List<SignalKind> = all.filter(signal => signal is not :term | :hup | :quit)

// Like `terminal.in_place`, which cancels `f` at SIGTERM, SIGHUP or SIGQUIT. `f` is given a queue
// of the others.
pub fn in_place<R: Plain, E>(
  grace: Duration,
  f: fn(terminal.Screen, sockets.SignalQueue) -> R fails E,
) -> (R, SignalKind?) {
  // Nothing reads this outer queue. It keeps a late signal from leaving the terminal raw.
  sockets.receive_signals(queued, _ => terminal.in_place(grace, screen => {
    // `terminal.in_place` mustn't see SIGINT, or a second one would cut the service's time short.
    sockets.ignore_signals([:int], () => sockets.receive_signals(queued, queue => f(screen, queue)))
  }))
}
