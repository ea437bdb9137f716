"""The ways in which a command's process group is started and stopped."""
import os, signal

# The ways for a script to start a worker, and go on.
LAUNCHES = [
    "{} &",
    "({} &)",  # It's an orphan from the start.
    "sh -c '{}; echo over' &",
    "sh -c 'trap : TERM; {}; true' &",  # Its parent outlives it.
    "{} | (trap '' TERM; cat) &",
]
STOPS = [
    (lambda relay: relay.type(b":quit\r"), 143),
    (lambda relay: os.kill(relay.pid, signal.SIGTERM), -signal.SIGTERM),
    (lambda relay: relay.hang_up(), -signal.SIGHUP),
]
TOO_LONG = 30
