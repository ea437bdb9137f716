#!/usr/bin/env python3
"""When the command ends by itself, all that it printed has been read."""
import os, signal
from harness import Relay

# A process that's left behind with the terminal open doesn't keep the relay waiting.
with Relay(["sh", "-c", "trap '' HUP; sleep 200 & echo $! > left; seq 5000; exit 7"]) as relay:
    assert relay.finish() == 7
    os.kill(int(open("left").read()), signal.SIGKILL)
    assert relay.totals()[0] == 5000

# What's printed just before an exit isn't lost.
for _ in range(50):
    with Relay(["seq", "3000"]) as relay:
        assert relay.finish() == 0
        assert relay.log().split() == [b"%d" % n for n in range(1, 3001)]

# A service that closes its terminal and opens it again is still read.
with Relay(["sh", "-c", "exec < /dev/null > /dev/null 2>&1; sleep 0.5; seq 100000 > /dev/tty"]) as relay:
    assert relay.finish() == 0
    assert relay.totals()[0] == 100000
