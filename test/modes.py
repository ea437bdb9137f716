#!/usr/bin/env python3
"""A signal key does what the service has told its terminal to do with it."""
import itertools, os, pty
from harness import Relay, python

# A service that has turned off just the interrupt key isn't killed by it.
with Relay(["sh", "-c", "stty -icanon intr undef; echo ready; head -c 1"]) as relay:
    relay.expect("ready")
    relay.type(b"\x03")
    assert (relay.finish(), relay.log()) == (0, b"ready\n\x03")

# Sets the modes in its arguments, and says which keys and signals came before Enter.
SERVICE = """
import os, signal, subprocess, sys
signal.pthread_sigmask(signal.SIG_BLOCK, [signal.SIGINT, signal.SIGQUIT])
subprocess.run(["stty", "-icanon", "-echo", "-opost", "noflsh", *sys.argv[1:]], check=True)
os.write(1, b"ready\\n")
keys = b""
while not keys.endswith(b"\\n"):
    keys += os.read(0, 1)
os.write(1, f"{keys} {sorted(signal.sigpending())}\\n".encode())
"""


def without_relay(command, keys):
    pid, terminal = pty.fork()
    if pid == 0:
        os.execv(command[0], command)
    with open(terminal, "r+b", buffering=0) as file:
        output = file.readline()
        file.write(keys)
        output += file.readline()
        os.waitpid(pid, 0)
    return output


for isig, interrupt, quit, keys in itertools.product(
    ["isig", "-isig"], ["^C", "^\\", "undef"], ["^C", "^\\", "undef"], [b"\x03\r", b"\x1c\r", b"\x03\x1c\r"]
):
    command = python(SERVICE) + [isig, "intr", interrupt, "quit", quit]
    with Relay(command) as relay:
        relay.expect("ready")
        relay.type(keys)
        assert relay.finish() == 0
        expected = without_relay(command, keys)
        assert relay.log() == expected, (command[3:], keys, relay.log(), expected)
