#!/usr/bin/env python3
"""A signal that would end any program stops the relay cleanly, and the others don't stop it."""
import os, resource, signal, subprocess, time
from harness import Relay, state_of, wait_for
from samples import print_new_messages

resource.setrlimit(resource.RLIMIT_CORE, (0, 0))

# Stet lets no program catch these, and they only pause one, kill it or report its own fault.
UNCATCHABLE = "KILL STOP TTIN TTOU PIPE ABRT TRAP ILL BUS FPE SEGV STKFLT SYS XFSZ".split()
LEFT_OUT = {getattr(signal, f"SIG{name}") for name in UNCATCHABLE} | {signal.SIGTSTP}


def service(work):
    return ["sh", "-c", f"trap 'echo saved; exit' TERM; echo ready; {work}"]


def ends_a_program(number):
    with subprocess.Popen(["cat"], stdin=subprocess.PIPE) as program:
        program.send_signal(number)
    return program.returncode == -number


for number in sorted(signal.valid_signals() - LEFT_OUT):
    signal.signal(number, signal.SIG_DFL)  # Whatever runs this test may be ignoring it.
    with Relay(service("read go")) as relay:
        relay.expect("1 received")
        os.kill(relay.pid, number)
        if ends_a_program(number):
            expected = (-number, b"ready\nsaved\n")
        else:
            relay.type(b"\r")
            expected = (0, b"ready\n")
        assert (relay.finish(), relay.log()) == expected, (number, relay.log())
        assert relay.has_restored_modes(), number

for number in [signal.SIGTERM, signal.SIGUSR1]:
    # `pkill -f` signals the helper process too.
    with Relay(service("echo $PPID; read go")) as relay:
        relay.expect("2 received")
        os.kill(relay.pid, signal.SIGSTOP)  # So the relay can't end before its own signal comes.
        os.kill(int(relay.log().split()[1]), number)
        os.kill(relay.pid, number)
        os.kill(relay.pid, signal.SIGCONT)
        assert relay.finish() == -number and relay.log().endswith(b"saved\n"), (number, relay.log())

    # If its terminal is never read again, the relay still ends, within 15 s and 5 more for Stet's exit.
    with Relay(service(print_new_messages(1_000_000))) as relay:
        relay.expect("ready")
        time.sleep(1)
        os.kill(relay.pid, number)
        wait_for(lambda: state_of(relay.pid) == "Z", "the relay to end", seconds=30)
        assert relay.wait() == -number and relay.log().endswith(b"saved\n"), number
        assert relay.has_restored_modes(), number
