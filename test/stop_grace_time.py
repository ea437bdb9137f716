#!/usr/bin/env python3
"""A service that takes a while to stop is given that time, with or without a start script."""
import os, signal, sys, time
from pathlib import Path
from harness import Relay, kill_if_running, pause
from stops import STOPS, by_signal

# Prints 100 scans a second, for at most a minute, and takes 1 s to save.
Path("s.py").write_text("""
import os, signal, sys, time
def save(*_):
    os.write(1, b"saving\\n")
    time.sleep(1)
    os.write(1, b"saved\\n")
    sys.exit(0)
signal.signal(signal.SIGTERM, save)
signal.signal(signal.SIGINT, save)
if "stubborn" in sys.argv:
    signal.signal(signal.SIGTERM, signal.SIG_IGN)
    signal.signal(signal.SIGHUP, signal.SIG_IGN)
with open("pid", "w") as file: file.write(str(os.getpid()))
for n in range(6000):
    os.write(1, f"scan PK{n} at {time.monotonic()}\\n".encode())
    time.sleep(0.01)
""")
Path("start.sh").write_text(f'{sys.executable} s.py "$@"; echo over\n')
SCRIPT = ["sh", "start.sh"]
SERVICE = [sys.executable, "s.py"]


def start(command):
    relay = Relay(command)
    relay.expect("scan PK5 ")
    return relay


def service_pid():
    return int(Path("pid").read_text())


def expect_stopped(relay, code, seconds):
    """Call this as soon as the relay has been told to stop."""
    relay.expect_end(code, seconds)
    assert not kill_if_running(service_pid()), "the service was left running"


def expect_saved(relay, code):
    expect_stopped(relay, code, seconds=1)
    assert relay.log().endswith(b"saving\nsaved\n"), relay.log()[-100:]
    if relay.terminal is not None:
        assert "saving\r\n" in relay.text() and "saved\r\n" in relay.text()
        assert relay.totals()[0] == len(relay.log().splitlines())
        assert relay.has_restored_modes()


for stop, code in STOPS:
    with start(SCRIPT) as relay:
        stop(relay)
        expect_saved(relay, code)

with start(SCRIPT) as relay:
    relay.type(b"\x03")
    expect_saved(relay, 130)

for command, code in [(SCRIPT, 143), (SERVICE, 137)]:
    with start(command + ["stubborn"]) as relay:
        asked = time.monotonic()
        relay.type(b":quit\r")
        expect_stopped(relay, code, seconds=5)
        scans = [line.split() for line in relay.log().splitlines()]
        assert [scan[1] for scan in scans] == [b"PK%d" % n for n in range(len(scans))]
        assert float(scans[-1][3]) > asked + 4.5

with Relay(["sh", "-c", "trap '' TERM; echo stubborn; sleep 100"]) as relay:
    relay.expect("stubborn")
    relay.type(b":quit\r")
    assert relay.finish() == 128 + signal.SIGKILL

with start(SERVICE) as relay:
    pause(service_pid())
    relay.type(b":quit\r")
    expect_saved(relay, 0)

for stop, code in map(by_signal, [signal.SIGUSR1, signal.SIGUSR2, signal.SIGALRM]):
    with start(SERVICE) as relay:
        stop(relay)
        expect_saved(relay, code)

# A second signal doesn't cut the time short.
for number in [signal.SIGINT, signal.SIGTERM, signal.SIGUSR1]:
    with start(SCRIPT) as relay:
        os.kill(relay.pid, number)
        time.sleep(0.3)  # Any sooner, and Stet would take the two for one.
        os.kill(relay.pid, number)
        assert relay.finish() == -number and relay.log().endswith(b"saving\nsaved\n"), number
