#!/usr/bin/env python3
"""A signal that would end any program stops the relay cleanly, and the others don't stop it."""
import os, resource, signal, subprocess
from harness import Relay
from stops import saves_at_stop

resource.setrlimit(resource.RLIMIT_CORE, (0, 0))

# Stet lets no program catch these, and they only pause one, kill it or report its own fault.
UNCATCHABLE = "KILL STOP TTIN TTOU PIPE ABRT TRAP ILL BUS FPE SEGV STKFLT SYS XFSZ".split()
LEFT_OUT = {getattr(signal, f"SIG{name}") for name in UNCATCHABLE} | {signal.SIGTSTP}


def ends_a_program(number):
    with subprocess.Popen(["cat"], stdin=subprocess.PIPE) as program:
        program.send_signal(number)
    return program.returncode == -number


for number in sorted(signal.valid_signals() - LEFT_OUT):
    signal.signal(number, signal.SIG_DFL)  # Whatever runs this test may be ignoring it.
    with Relay(saves_at_stop("read go")) as relay:
        relay.expect("1 received")
        os.kill(relay.pid, number)
        if ends_a_program(number):
            expected = (-number, b"ready\nsaved\n")
        else:
            relay.type(b"\r")
            expected = (0, b"ready\n")
        assert (relay.finish(), relay.log()) == expected, (number, relay.log())
        assert relay.has_restored_modes(), number

# `pkill -f` signals the keeper too.
for number in [signal.SIGTERM, signal.SIGUSR1]:
    with Relay(saves_at_stop("echo $PPID; read go")) as relay:
        relay.expect("2 received")
        os.kill(relay.pid, signal.SIGSTOP)  # So the relay can't end before its own signal comes.
        os.kill(int(relay.log().split()[1]), number)
        os.kill(relay.pid, number)
        os.kill(relay.pid, signal.SIGCONT)
        assert relay.finish() == -number and relay.log().endswith(b"saved\n"), (number, relay.log())
