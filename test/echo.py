#!/usr/bin/env python3
"""What I type is neither logged nor counted, whatever the service does to its terminal's echo."""
import itertools, os, random
from pathlib import Path
from harness import Relay, python

SECRET = b"login ann hunter2"


def log_after_password(restore, reader):
    with Relay(["sh", "-c", f"stty -echo; read pw; stty {restore}; touch ready; {reader}"]) as relay:
        relay.expect("0 received")
        relay.type(b"x\r")
        relay.read_until(lambda: os.path.exists("ready"), "the password")
        relay.type(SECRET + b"\r\x04")
        assert relay.finish() == 0
        return relay.log(), relay.totals()


# `stty sane` also puts a carriage return in the lines that the service prints.
for restore, line_end in [("echo", b"\n"), ("sane", b"\r\n")]:
    assert (found := log_after_password(restore, "cat > got")) == (b"", (0, 0, 0)), found
    assert Path("got").read_bytes() == SECRET + b"\n"
    assert (found := log_after_password(restore, "cat")) == (SECRET + line_end, (1, 1, 0)), found

# For each argument, it changes its modes, waits to be told, and reads that much. It prints nothing.
SERVICE = """
import os, subprocess, sys, time
for step, argument in enumerate(sys.argv[1:]):
    size, *modes = argument.split()
    while not os.path.exists(f"set{step}"):
        time.sleep(0.002)
    subprocess.run(["stty", *modes], check=True)
    open(f"ready{step}", "w").close()
    while not os.path.exists(f"read{step}"):
        time.sleep(0.002)
    with open("got", "ab") as file:
        while file.tell() < int(size):
            file.write(os.read(0, int(size) - file.tell()))
"""
MODES = ["echo", "echonl", "echo echonl", "sane", "echo -icanon", "echo raw", "echoprt echo", "-echo"]


def check(steps):
    """Each step is some modes, the keys to type, and whether they're typed before the change."""
    for path in Path().glob("*[0-9]"):
        path.unlink()
    Path("got").write_bytes(b"")
    sizes = list(itertools.accumulate(len(keys) for _, keys, _ in steps))
    with Relay(python(SERVICE) + [f"{size} {modes} intr undef" for size, (modes, _, _) in zip(sizes, steps)]) as relay:
        relay.expect("0 received")
        for step, (_, keys, is_typed_ahead) in enumerate(steps):
            if is_typed_ahead:
                relay.type(keys)
                relay.pass_time(0.3)
            Path(f"set{step}").touch()
            relay.read_until(lambda: os.path.exists(f"ready{step}"), "the modes")
            if is_typed_ahead:
                relay.pass_time(0.5)
            else:
                relay.type(keys)
            Path(f"read{step}").touch()
            relay.read_until(lambda: os.path.getsize("got") == sizes[step], "the keys")

        assert (relay.finish(), relay.log(), relay.totals()) == (0, b"", (0, 0, 0)), (steps[0][0], relay.log()[:100])
        typed = b"".join(keys for _, keys, _ in steps)
        assert Path("got").read_bytes().replace(b"\n", b"\r") == typed


# With the interrupt key turned off, Ctrl-C is input like any other.
KEYS = [SECRET + b"\r", b"\r", b"\x03one\rtwo\r", (SECRET + b"\r") * 600]
random.seed(1)
for modes, keys in itertools.product(MODES, KEYS):
    check([(modes, keys, False)] + [("sane " + random.choice(MODES), random.choice(KEYS), False) for _ in range(2)])

# A terminal doesn't echo what's beyond its first 4 KB of input until the service has read that.
for modes, lines in itertools.product(["echo", "echonl", "sane"], [1, 600, 2000]):
    check([(modes, (SECRET + b"\r") * lines, True)])
