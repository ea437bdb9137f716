#!/usr/bin/env python3
"""Large and odd output is counted and logged exactly, in bounded memory."""
import random, re, time
from harness import Relay
from samples import new_message, word


def check(name, pieces, typed=b""):
    """Returns the lines shown and what was drawn."""
    with open("output", "wb") as file:
        file.writelines(pieces)
    with Relay(["sh", "-c", "read relay; sleep 1.1; cat output; grep VmHWM /proc/$relay/status > peak"]) as relay:
        relay.expect("0 received")
        relay.type(typed + b"%d\r" % relay.pid)
        started = time.monotonic() + 1.1  # The output begins too late to be taken for a reply.
        assert relay.finish() == 0
        megabytes = int(open("peak").read().split()[1]) >> 10
        received, shown, folded = relay.totals()
        print(f"{name}: {received} lines, {shown} shown, {time.monotonic() - started:.1f} s, {megabytes} MB")

        output = open("output", "rb").read()
        assert relay.log() == output
        assert received == shown + folded == output.count(b"\n") + (not output.endswith(b"\n"))
        assert megabytes < 300
        return shown, relay.text()


def an_hour_of_scans():
    for n in range(2_000_000):
        status = "DAMAGED" if n == 1_500_000 else "ok"
        clock = f"12:{n // 33_334:02}:{n // 556 % 60:02}"
        yield f"{clock} scan parcel=PK{n % 50_000:05} depot={word(n % 5)} status={status}\n".encode()


shown, drawn = check("an hour of scans", an_hour_of_scans(), typed=b":follow PK04242\r")
assert shown < 100 and drawn.count("parcel=PK04242 ") == 40 and "status=DAMAGED" in drawn

random.seed(1)
_, drawn = check("a line that never ends", [b"x" * 10_000_000])
# The short runs are the unfinished part, which is drawn again in each frame.
assert sum(len(part) for part in re.findall("x{1000,}", drawn)) == 10_000_000
check("the widest lines", (b"a " * (32_768 - n) + b"\n" for n in range(100)))
check("binary data", [random.randbytes(3_000_000)])
check("thousands of counters", (f"{new_message(n)}\n".encode() * 5 for n in range(5000)))
