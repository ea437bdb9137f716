#!/usr/bin/env python3
"""The helper process between the relay and the command doesn't change how that's run."""
import os, signal
from pathlib import Path
from harness import Relay, python, state_of, wait_for


def log_of(command):
    with Relay(command) as relay:
        assert relay.finish() == 0
        return relay.log()


arguments = [b"", b"--", b"-x", b"--help", b"--log", b"a b\n", b"\xff"]
assert log_of(["printf", "[%s]", *arguments]) == b"".join(b"[%s]" % each for each in arguments)
assert log_of(python("import os; print(os.getpid() == os.getpgrp() == os.tcgetpgrp(0))")) == b"True\n"
assert log_of(["sh", "-c", "ls /proc/$$/fd; echo $TERM"]).split() == [b"0", b"1", b"2", b"dumb"]
assert log_of(["sh", "-c", "kill -TSTP 0; echo awake"]) == b"awake\n"

for name, text, mode in [("notes", "hello", 0o755), ("locked", "#!/bin/sh", 0o644), ("orphan", "#!/missing", 0o755)]:
    Path(name).write_text(text + "\n")
    os.chmod(name, mode)

for name, code, message in [
    ("missing", 127, "no such command"),
    ("./orphan", 127, "no such command"),
    ("./notes", 126, "not a program"),
    ("./locked", 126, "access is denied"),
]:
    with Relay([name]) as relay:
        assert (relay.finish(), relay.log()) == (code, b"")
        assert f"flood: {name}: {message}" in relay.text()

# A relay that's killed takes the helper and the command with it.
with Relay(["sh", "-c", "trap '' HUP TERM; echo $$ $PPID; exec sleep 60"]) as relay:
    relay.expect("1 received")
    os.kill(relay.pid, signal.SIGKILL)
    wait_for(lambda: all(state_of(int(pid)) in "XZ" for pid in relay.log().split()), "their ends", seconds=3)
