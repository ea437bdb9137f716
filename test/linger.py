#!/usr/bin/env python3
"""When the command ends by itself, the rest of its group gets 5 s to end too."""
import sys, time
from pathlib import Path
from harness import Relay


def expect_end(relay, code, seconds):
    """The seconds count from this call."""
    started = time.monotonic()
    ended_with = relay.finish()
    took = time.monotonic() - started
    assert ended_with == code and seconds - 0.5 < took < seconds + 1, (ended_with, took)


for _ in range(10):
    with Relay(["bash", "-c", 'exec > >(tee copy) 2>&1; echo starting; echo "FATAL bad config"; exit 1']) as relay:
        expect_end(relay, 1, seconds=0)
        assert relay.log() == b"starting\nFATAL bad config\n", relay.log()
        assert "starting\r\n" in relay.text() and "FATAL bad config\r\n" in relay.text()
        assert relay.totals() == (2, 2, 0)

# Ctrl-C ends the script at once, while the service behind it is still saving.
Path("s.py").write_text("""
import signal, time
signal.signal(signal.SIGINT, signal.default_int_handler)
try:
    print("ready")
    time.sleep(60)
except KeyboardInterrupt:
    print("saving")
    time.sleep(1)
    print("saved")
""")
with Relay(["bash", "-c", f"{sys.executable} s.py & wait"]) as relay:
    relay.expect("1 received")
    relay.type(b"\x03")
    expect_end(relay, 130, seconds=1)
    assert relay.log() == b"ready\nsaving\nsaved\n", relay.log()
