#!/usr/bin/env python3
"""When the command ends by itself, the rest of its group gets 5 s to end too."""
import random, sys, time
from pathlib import Path
from harness import Relay, kill_if_running, state_of, wait_for
from samples import print_new_messages
from stops import LAUNCHES, QUIT, STOPS, TOO_LONG

for _ in range(10):
    with Relay(["bash", "-c", 'exec > >(tee copy) 2>&1; echo starting; echo "FATAL bad config"; exit 1']) as relay:
        relay.expect_end(1, seconds=0, slack=1)
        assert relay.log() == b"starting\nFATAL bad config\n", relay.log()
        assert "starting\r\n" in relay.text() and "FATAL bad config\r\n" in relay.text()
        assert relay.totals() == (2, 2, 0)

# Ctrl-C ends the script at once, while the service behind it is still saving.
Path("s.py").write_text("""
import signal, time
signal.signal(signal.SIGINT, signal.default_int_handler)
try:
    print("ready")
    time.sleep(60)
except KeyboardInterrupt:
    print("saving")
    time.sleep(1)
    print("saved")
""")
with Relay(["bash", "-c", f"{sys.executable} s.py & wait"]) as relay:
    relay.expect("1 received")
    relay.type(b"\x03")
    relay.expect_end(130, seconds=1)
    assert relay.log() == b"ready\nsaving\nsaved\n", relay.log()

# Once the command has gone, it works for the seconds in its arguments. At SIGTERM, it spends the
# second number on saving instead. A hangup would kill it.
Path("worker.py").write_text("""
import os, signal, sys, time
name, seconds, seconds_to_save = sys.argv[1:]
signal.pthread_sigmask(signal.SIG_BLOCK, [signal.SIGTERM])
os.write(1, f"ready {os.getpid()}\\n".encode())
while os.path.exists(f"/proc/{os.getpgrp()}"):
    time.sleep(0.01)
os.write(1, f"{name} working\\n".encode())
if signal.sigtimedwait([signal.SIGTERM], float(seconds)):
    time.sleep(float(seconds_to_save))
    os.write(1, f"{name} saved\\n".encode())
else:
    os.write(1, f"{name} done\\n".encode())
""")

# The last line of a script, and its exit code.
ENDINGS = [("true", 0), ("exit 7", 7), ("kill $$", 143)]


def start(workers, ending):
    """Each worker is a launch and its two numbers. Returns once the command has ended."""
    lines = [launch.format(f"{sys.executable} worker.py w{n} {seconds} {to_save}")
             for n, (launch, seconds, to_save) in enumerate(workers)]
    relay = Relay(["sh", "-c", "\n".join(lines + ["read go", ending[0]])])
    relay.expect(f"{len(workers)} received")
    relay.type(b"\r")
    wait_for(lambda: relay.log().count(b"working") == len(workers), "the workers to outlive the command", seconds=4)
    return relay


def expect_last_words(relay, workers, expected):
    lines = relay.log().decode().splitlines()
    assert sorted(line for line in lines if line.endswith(("done", "saved"))) == expected, (lines, workers)
    if relay.terminal is not None:
        assert relay.totals()[0] == len(lines)
    for line in lines[:len(workers)]:
        wait_for(lambda: state_of(int(line.split()[1])) in "XZ", "a worker to go", seconds=2)


def check(workers, ending):
    with start(workers, ending) as relay:
        relay.expect_end(ending[1], seconds=min(max(seconds for _, seconds, _ in workers), 5))
        expect_last_words(relay, workers, [f"w{n} done" for n, (_, seconds, _) in enumerate(workers) if seconds < 5])


def check_stop(workers, stop, code, after):
    with start(workers, ENDINGS[1]) as relay:
        time.sleep(after)
        stop(relay)
        relay.expect_end(7 if code > 0 else code, seconds=min(max(seconds for _, _, seconds in workers), 5))
        expect_last_words(relay, workers, [f"w{n} saved" for n, (_, _, seconds) in enumerate(workers) if seconds < 5])


random.seed(1)
for ending in ENDINGS:
    for launch in LAUNCHES:
        others = [(random.choice(LAUNCHES), random.choice([0.1, 0.2]), 0) for _ in range(random.randrange(4))]
        check([(launch, 0.3, 0)] + others, ending)

# Those that remain at 5 s are hung up on, and aren't asked to stop.
check([(launch, seconds, 0) for launch in LAUNCHES for seconds in [4, TOO_LONG]], ENDINGS[2])

with Relay(["sh", "-c", "sleep 30 & echo $!; exit 3"]) as relay:
    relay.expect_end(3, seconds=5)
    wait_for(lambda: state_of(int(relay.log())) in "XZ", "the hangup", seconds=2)

for last_line, code in ENDINGS[1:]:
    with Relay(["sh", "-c", f"trap '' HUP; sleep 60 & echo $!; {last_line}"]) as relay:
        relay.expect_end(code, seconds=5)
        assert kill_if_running(int(relay.log())), "a process that ignores the hangup was killed"

# Keys still reach the service's terminal during that wait.
with Relay(["sh", "-c", "cat </dev/tty >got & exit 3"]) as relay:
    relay.pass_time(1)
    relay.type(b"hello\r\x04")
    relay.expect_end(3, seconds=0, slack=1)
    assert (Path("got").read_text(), relay.log()) == ("hello\n", b"")

# A stop during that wait is like any other, and has 5 s of its own.
for stop, code in STOPS:
    check_stop([(launch, TOO_LONG, 0.3) for launch in LAUNCHES], stop, code, after=0)
check_stop([(launch, TOO_LONG, seconds) for launch in LAUNCHES for seconds in [4, TOO_LONG]], *QUIT, after=2)

with Relay(["sh", "-c", "sleep 30 & echo $!; exit 3"]) as relay:
    time.sleep(1)
    relay.type(b":quit\r")
    relay.expect_end(3, seconds=0)
    assert not kill_if_running(int(relay.log()))

# They don't spend their 5 s waiting for a terminal that's behind. Every line here is shown.
with Relay(["sh", "-c", f"({print_new_messages(30_000)}; echo FATAL) & exit 1"]) as relay:
    wait_for(lambda: Path("log").exists() and relay.log().endswith(b"FATAL\n"), "the last words", seconds=10)
    assert relay.finish() == 1 and relay.totals() == (30_001, 30_001, 0)
