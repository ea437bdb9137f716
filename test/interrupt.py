#!/usr/bin/env python3
"""Ctrl-C reaches the service promptly in the worst cases, and costs the log nothing."""
import os, time
from harness import Relay, python, wait_for
from interrupts import time_interrupt

# Floods until it's interrupted, and never reads its input.
SERVICE = """
from interrupts import note_interrupts, was_interrupted
from samples import new_message
note_interrupts()
open("ready", "w").close()
n = 0
while not was_interrupted():
    print("".join(f"{LINE}\\n" for n in range(n, n + 100)), end="", flush=True)
    n += 100
print("total", n)
"""
FOLDED = "scan PK{n} at York"
UNIQUE = "{new_message(n)}"


def is_log_still():
    size = os.path.getsize("log")
    time.sleep(0.5)
    return os.path.getsize("log") == size


def check(name, line, is_terminal_stalled=False, typed_ahead=b""):
    with Relay(python(SERVICE.replace("{LINE}", line))) as relay:
        relay.read_until(lambda: os.path.exists("ready"), "the service")
        relay.type(typed_ahead)
        if is_terminal_stalled:  # The service is kept waiting, so that lines don't pile up.
            time.sleep(2)
            wait_for(is_log_still, "the output to be held", seconds=10)
        else:
            relay.pass_time(2)

        delay = time_interrupt(relay, is_terminal_stalled=is_terminal_stalled)
        assert relay.finish() == 0

        *lines, last = relay.log().splitlines()
        received, shown, folded = relay.totals()
        print(f"{name}: {delay * 1000:.1f} ms, with {received} lines")
        assert delay < 0.5
        assert last == b"total %d" % len(lines)
        assert received == shown + folded == len(lines) + 1
        if line == UNIQUE:
            assert relay.text().count("= x\r\n") == len(lines)


check("a flood that's folded", FOLDED)
check("a flood that's shown", UNIQUE)
check("a stalled terminal", UNIQUE, is_terminal_stalled=True)
check("input that isn't read", FOLDED, typed_ahead=(b"x" * 999 + b"\r") * 100)

# A service that reads keys for itself gets the key, and no signal.
with Relay(python("import os, tty; tty.setraw(0); print('raw'); print(os.read(0, 1))")) as relay:
    relay.expect("raw")
    relay.type(b"\x03")
    assert relay.finish() == 0 and relay.log() == b"raw\nb'\\x03'\n"

# Ctrl-\ sends SIGQUIT.
with Relay(["sh", "-c", "ulimit -c 0; echo started; exec sleep 100"]) as relay:
    relay.expect("started")
    relay.type(b"\x1c")
    assert relay.finish() == 128 + 3

# In a shell, it's the running job that's interrupted.
with Relay(["sh", "-mc", "trap : INT; sh -c 'echo started; exec sleep 100'; echo job $?"]) as relay:
    relay.expect("started")
    relay.type(b"\x03")
    assert relay.finish() == 0 and relay.log().endswith(b"job 130\n"), relay.log()

# Opening a counter of the longest lines doesn't hold up the key.
with Relay(python("import time\nfor _ in range(210): print('wörd ' * 10000)\nopen('ready', 'w')\ntime.sleep(100)")) as relay:
    relay.read_until(lambda: os.path.exists("ready"), "the lines")
    pressed = time.monotonic()
    relay.type(b":open 1\r\x03")
    relay.read_until(lambda: b"KeyboardInterrupt" in relay.log()[-100:], "the signal")
    print(f"a large counter: {(time.monotonic() - pressed) * 1000:.1f} ms")
    assert time.monotonic() - pressed < 1
