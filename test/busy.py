#!/usr/bin/env python3
"""Ctrl-C stays prompt when it's the relay itself that has too much to do."""
import statistics
from harness import Relay, python
from interrupts import time_interrupt
from samples import new_message, word

# Prints `opening` once, and then `flood` for good.
SERVICE = """
from interrupts import note_interrupts
note_interrupts()
print(open("opening").read() + "here comes the flood", flush=True)
flood = open("flood").read()
while True:
    print(flood, end="", flush=True)
"""


def check(name, opening, flood, typed_first=b"", muted=()):
    for path, text in [("opening", opening), ("flood", flood)]:
        with open(path, "w") as file:
            file.write(text)

    delays = []
    with Relay(python(SERVICE)) as relay:
        relay.read_until(lambda: b"here comes the flood" in relay.output, "the flood", seconds=120)
        if muted:
            relay.type("".join(f":m {each}\r" for each in muted).encode())
            relay.read_until(lambda: f":m {muted[-1]}".encode() in relay.output, "the last :mute", seconds=120)
        for n in range(9):
            relay.pass_time(0.2 + 0.013 * n)  # It mustn't keep step with the frames.
            delays.append(time_interrupt(relay, typed_first))

    # The median has the tighter limit, since a busy machine can delay any one press.
    median = statistics.median(delays)
    print(f"{name}: {median * 1000:.1f} ms, and {max(delays) * 1000:.1f} ms at worst")
    assert median < 0.04 and max(delays) < 0.5
    return relay.text()


messages = "".join(f"{new_message(n)}\n" * 4 for n in range(20_000))
assert "19994 more in :counters" in check("20,000 counters", messages, messages)
check("20,000 counters, and the most lines that a read can hold", messages, "\n" * 4096)
check("paging a counter of the longest lines", ("wörd " * 10_000 + "\n") * 210, "tick\n" * 100,
      typed_first=b":open 1\r\x1b[6~")

muted = [f"aa{word(n)}Za" for n in range(1000)]
check("1,000 muted words, and the most lines that a read can hold", "", "a\n" * 4096, muted=muted)
check("1,000 muted words, and the longest lines", "", "a" * 65_000 + "\n", muted=muted)
