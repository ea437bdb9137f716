#!/usr/bin/env python3
"""What I type is neither logged nor counted, whatever the service does to its terminal's echo."""
import os
from pathlib import Path
from harness import Relay

SECRET = b"login ann hunter2"


def log_after_password(restore, reader):
    with Relay(["sh", "-c", f"stty -echo; read pw; stty {restore}; touch ready; {reader}"]) as relay:
        relay.expect("0 received")
        relay.type(b"x\r")
        relay.read_until(lambda: os.path.exists("ready"), "the password")
        relay.type(SECRET + b"\r\x04")
        assert relay.finish() == 0
        return relay.log(), relay.totals()


# `stty sane` also puts a carriage return in the lines that the service prints.
for restore, line_end in [("echo", b"\n"), ("sane", b"\r\n")]:
    assert (found := log_after_password(restore, "cat > got")) == (b"", (0, 0, 0)), found
    assert Path("got").read_bytes() == SECRET + b"\n"
    assert (found := log_after_password(restore, "cat")) == (SECRET + line_end, (1, 1, 0)), found
