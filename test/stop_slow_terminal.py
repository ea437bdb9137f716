#!/usr/bin/env python3
"""At a stop, the service's last words are logged even if the terminal is behind, stalled or gone."""
import itertools, os, signal, termios, time
from harness import Relay, python, state_of, wait_for
from samples import print_new_messages
from stops import QUIT, by_signal, saves_at_stop

# Every line is shown, so the terminal has to take them all.
SERVICE = """
import signal, sys
from samples import new_message
stops = []
signal.signal(signal.SIGTERM, lambda *_: stops.append(1))
open("ready", "w").close()
n, last_lines = 0, int(sys.argv[1])
while not stops or (last_lines := last_lines - 1) >= 0:
    print(new_message(n))
    n += 1
print("total", n)
"""


def expect_whole_log(relay):
    *lines, last = relay.log().splitlines()
    assert last == b"total %d" % len(lines), last


def start(last_lines=0):
    relay = Relay(python(SERVICE) + [str(last_lines)])
    relay.expect("= x")
    return relay


with start() as relay:
    relay.type(b":quit\r")
    assert relay.finish() == 0
    expect_whole_log(relay)
    assert termios.tcgetattr(relay.terminal)[3] & termios.ICANON, "the terminal is left raw"

with start() as relay:
    os.kill(relay.pid, signal.SIGTERM)
    assert relay.finish() == -signal.SIGTERM
    expect_whole_log(relay)
    assert relay.totals()[0] == len(relay.log().splitlines())

with start() as relay:
    time.sleep(1)  # The terminal stalls.
    os.kill(relay.pid, signal.SIGTERM)
    wait_for(lambda: b"total" in relay.log(), "the last words")
    assert relay.finish() == -signal.SIGTERM
    expect_whole_log(relay)

with start() as relay:
    time.sleep(1)  # The terminal stalls.
    relay.type(b":quit\r")
    wait_for(lambda: b"total" in relay.log(), "the last words", seconds=10)
    assert relay.finish() == 0
    expect_whole_log(relay)
    assert relay.text().count("= x\r\n") == len(relay.log().splitlines()) - 1

with start() as relay:
    relay.hang_up()
    assert relay.wait() == -signal.SIGHUP
    expect_whole_log(relay)

# However it's told to stop, a terminal that's behind doesn't keep the service from finishing.
for (stop, code), bytes_per_second in itertools.product([QUIT, by_signal(signal.SIGTERM), by_signal(signal.SIGHUP)], [0, 10_000]):
    with start(last_lines=30_000) as relay:
        def has_finished():
            time.sleep(0.1)
            relay.read(bytes_per_second // 10)
            return b"total" in relay.log()

        stop(relay)
        wait_for(has_finished, f"the last words after the stop with code {code}, at {bytes_per_second} bytes a second", seconds=10)
        relay.finish()
        expect_whole_log(relay)

# If its terminal is never read again, the relay still ends, within 15 s and 5 more for Stet's exit.
for number in [signal.SIGTERM, signal.SIGUSR1]:
    with Relay(saves_at_stop(print_new_messages(1_000_000))) as relay:
        relay.expect("ready")
        time.sleep(1)
        os.kill(relay.pid, number)
        wait_for(lambda: state_of(relay.pid) == "Z", "the relay to end", seconds=30)
        assert relay.wait() == -number and relay.log().endswith(b"saved\n"), number
        assert relay.has_restored_modes(), number
