"""The ways in which a command's process group is started and stopped."""
import os, signal

# The ways for a script to start a worker, and go on.
LAUNCHES = [
    "{} &",
    "({} &)",  # It's an orphan from the start.
    "sh -c '{}; echo over' &",
    "sh -c 'trap : TERM; {}; true' &",  # Its parent outlives it.
    "{} | (trap '' TERM; cat) &",
]

# A worker that needs this many seconds runs out of time.
TOO_LONG = 30


# A stop is a function that tells the relay, and the relay's exit code if the command dies of SIGTERM.
def by_signal(number):
    return lambda relay: os.kill(relay.pid, number), -number


QUIT = (lambda relay: relay.type(b":quit\r"), 143)
HANG_UP = (lambda relay: relay.hang_up(), -signal.SIGHUP)
STOPS = [QUIT, by_signal(signal.SIGTERM), HANG_UP]


def saves_at_stop(work):
    """A service that prints `ready`, runs that shell command, and prints `saved` at SIGTERM."""
    return ["sh", "-c", f"trap 'echo saved; exit' TERM; echo ready; {work}"]
