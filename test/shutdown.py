#!/usr/bin/env python3
"""However the relay ends, the service ends too, and its last words are in the log."""
import itertools, os, signal, termios, time
from harness import Relay, python, wait_for

# Every line is shown, so the terminal has to take them all.
SERVICE = """
import signal, sys
from samples import new_message
stops = []
signal.signal(signal.SIGTERM, lambda *_: stops.append(1))
open("ready", "w").close()
n, last_lines = 0, int(sys.argv[1])
while not stops or (last_lines := last_lines - 1) >= 0:
    print(new_message(n))
    n += 1
print("total", n)
"""


def expect_whole_log(relay):
    *lines, last = relay.log().splitlines()
    assert last == b"total %d" % len(lines), last


def start(last_lines=0):
    relay = Relay(python(SERVICE) + [str(last_lines)])
    relay.expect("= x")
    return relay


with start() as relay:
    relay.type(b":quit\r")
    assert relay.finish() == 0
    expect_whole_log(relay)
    assert termios.tcgetattr(relay.terminal)[3] & termios.ICANON, "the terminal is left raw"

with start() as relay:
    os.kill(relay.pid, signal.SIGTERM)
    assert relay.finish() == -signal.SIGTERM
    expect_whole_log(relay)
    assert relay.totals()[0] == len(relay.log().splitlines())

with start() as relay:
    time.sleep(1)  # The terminal stalls.
    os.kill(relay.pid, signal.SIGTERM)
    wait_for(lambda: b"total" in relay.log(), "the last words")
    assert relay.finish() == -signal.SIGTERM
    expect_whole_log(relay)

with start() as relay:
    time.sleep(1)  # The terminal stalls.
    relay.type(b":quit\r")
    wait_for(lambda: b"total" in relay.log(), "the last words", seconds=10)
    assert relay.finish() == 0
    expect_whole_log(relay)
    assert relay.text().count("= x\r\n") == len(relay.log().splitlines()) - 1

with start() as relay:
    relay.hang_up()
    assert relay.wait() == -signal.SIGHUP
    expect_whole_log(relay)

# However it's told to stop, a terminal that's behind doesn't keep the service from finishing.
STOPS = {
    ":quit": lambda relay: relay.type(b":quit\r"),
    "SIGTERM": lambda relay: os.kill(relay.pid, signal.SIGTERM),
    "SIGHUP": lambda relay: os.kill(relay.pid, signal.SIGHUP),
}
for stop, bytes_per_second in itertools.product(STOPS, [0, 10_000]):
    with start(last_lines=30_000) as relay:
        def has_finished():
            time.sleep(0.1)
            relay.read(bytes_per_second // 10)
            return b"total" in relay.log()

        STOPS[stop](relay)
        wait_for(has_finished, f"the last words after {stop}, at {bytes_per_second} bytes a second", seconds=10)
        relay.finish()
        expect_whole_log(relay)

with Relay(["sh", "-c", "trap '' TERM; echo stubborn; sleep 100"]) as relay:
    relay.expect("stubborn")
    relay.type(b":quit\r")
    assert relay.finish() == 128 + signal.SIGKILL

# A process that's left behind with the terminal open doesn't keep the relay waiting.
with Relay(["sh", "-c", "trap '' HUP; sleep 200 & echo $! > left; seq 5000; exit 7"]) as relay:
    assert relay.finish() == 7
    os.kill(int(open("left").read()), signal.SIGKILL)
    assert relay.totals()[0] == 5000

# What's printed just before an exit isn't lost.
for _ in range(50):
    with Relay(["seq", "3000"]) as relay:
        assert relay.finish() == 0
        assert relay.log().split() == [b"%d" % n for n in range(1, 3001)]

# A service that closes its terminal and opens it again is still read.
with Relay(["sh", "-c", "exec < /dev/null > /dev/null 2>&1; sleep 0.5; seq 100000 > /dev/tty"]) as relay:
    assert relay.finish() == 0
    assert relay.totals()[0] == 100000
