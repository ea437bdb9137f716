#!/usr/bin/env python3
"""What a new user meets first: the default log, a wrong command line and a quiet service."""
import os, re
from pathlib import Path
from harness import Relay

# This comes first, while the folder is still empty.
with Relay(["sh", "-c", "echo one; printf two"], options=[]) as relay:
    assert relay.finish() == 0
    [name] = os.listdir()
    assert re.fullmatch(r"flood-\d{4}-\d\d-\d\dT\d{6}\.\d{3}Z\.log", name), name
    assert Path(name).read_bytes() == b"one\ntwo"
    assert name in re.search("flood: .*", relay.text())[0]
    assert relay.totals() == (2, 2, 0)

with Relay([], options=[]) as relay:
    assert relay.finish() == 2

with Relay(["touch", "ran"], options=["--log", "missing/log"]) as relay:
    assert relay.finish() == 125 and not os.path.exists("ran")

# Neither the relay's commands, Ctrl-L nor Ctrl-Z reach the service.
with Relay(["sh", "-c", "cat >got"]) as relay:
    relay.expect("0 received")
    relay.type(b":counters\r")
    relay.expect("flood: nothing has been folded yet")
    relay.type(b":open 1\r")
    relay.expect("flood: there's no counter #1")
    relay.type(b"sta\x0c\x1atus\r\x04")
    assert (relay.finish(), relay.totals()) == (0, (0, 0, 0))
    assert Path("got").read_text() == "status\n"

# This is the example in README.md.
with Relay(["sh", "-c", 'seq -f "scan PK%g status=ok" 100 599; echo "scan PK600 status=LOST"']) as relay:
    assert (relay.finish(), relay.totals()) == (0, (501, 10, 491))
    assert re.findall(r"scan PK(\d+) status=\w+\r\n", relay.text()) == [*map(str, range(100, 109)), "600"]
    assert " #1        491           scan * status=ok\r\n" in relay.text()
