#!/usr/bin/env python3
"""After a signal key, a busy service has each pasted line whole or not at all."""
import itertools, re
from pathlib import Path
from harness import Relay, python

# Reads nothing until it's signaled, and then saves all of its input.
SERVICE = """
import signal, sys
signal.pthread_sigmask(signal.SIG_BLOCK, [signal.SIGINT, signal.SIGQUIT])
print("ready")
signal.sigwait([signal.SIGINT, signal.SIGQUIT])
print("signaled")
with open("got", "w") as file: file.write(sys.stdin.read())
"""
PASTED = [f"cancel parcel PK{100_000 + n}" for n in range(2000)]

for key, command in itertools.product([b"\x03", b"\x1c"], ["status", ""]):
    with Relay(python(SERVICE)) as relay:
        relay.expect("1 received")
        relay.type("".join(line + "\r" for line in PASTED).encode())
        relay.expect(PASTED[-1])
        relay.type(key)
        relay.expect("signaled")
        relay.type(command.encode() + b"\r\x04")
        assert relay.finish() == 0

        *arrived, last = Path("got").read_text().splitlines()
        assert (arrived, last) == (PASTED[:len(arrived)], command), (arrived[-1], last)
        assert re.findall(r"dropped (\S+) bytes", relay.text()) == [f"{23 * (2000 - len(arrived)):,}"]
