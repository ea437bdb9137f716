#!/usr/bin/env python3
"""However its processes were started, a stop gives the command's whole group 5 s, and no more."""
import random, sys, time
from pathlib import Path
from harness import Relay, kill_if_running, pause
from stops import LAUNCHES, STOPS, TOO_LONG

# At SIGTERM it works for the seconds in its arguments. A hangup would kill it.
Path("worker.py").write_text("""
import os, signal, sys, time
name, seconds = sys.argv[1:]
signal.pthread_sigmask(signal.SIG_BLOCK, [signal.SIGTERM])
os.write(1, f"ready {os.getpid()} {os.getpgrp()} {os.getsid(0)}\\n".encode())
signal.sigwait([signal.SIGTERM])
time.sleep(float(seconds))
os.write(1, f"{name} saved\\n".encode())
""")


def check(workers, stop, code, chance_of_pause=0):
    """Each worker is a launch, and the seconds that it takes to stop."""
    lines = [launch.format(f"{sys.executable} worker.py w{n} {seconds}") for n, (launch, seconds) in enumerate(workers)]
    script = "\n".join(lines + ["sleep 60"])
    with Relay(["sh", "-c", script]) as relay:
        relay.expect(f"{len(workers)} received")
        # The workers, the script, and whatever leads their session.
        pids = {int(word) for word in relay.log().split() if word.isdigit()}
        for pid in sorted(pids):
            if random.random() < chance_of_pause:
                pause(pid)

        started = time.monotonic()
        stop(relay)
        ended_with = relay.finish()
        took = time.monotonic() - started

        assert not [pid for pid in pids if kill_if_running(pid)], f"left running by {script}"
        saved = sorted(line for line in relay.log().splitlines() if line.endswith(b"saved"))
        assert saved == [b"w%d saved" % n for n, (_, seconds) in enumerate(workers) if seconds < 5], (saved, script)
        needed = min(max(seconds for _, seconds in workers), 5)
        assert ended_with == code and needed <= took < needed + 2, (ended_with, took, script)


random.seed(1)
for stop, code in STOPS:
    for launch in LAUNCHES:
        others = [(random.choice(LAUNCHES), random.choice([0, 0.2])) for _ in range(random.randrange(4))]
        check([(launch, 0.4)] + others, stop, code)
    check([(launch, seconds) for launch in LAUNCHES for seconds in [4, TOO_LONG]], stop, code)

for stop, code in STOPS:
    for chance_of_pause in [0.2, 0.5, 1]:
        check([(launch, 0.2) for launch in LAUNCHES], stop, code, chance_of_pause)

# A process that has left the group is neither stopped nor waited for.
with Relay(["sh", "-c", f"setsid {sys.executable} worker.py w 0 & sleep 60"]) as relay:
    relay.expect("1 received")
    started = time.monotonic()
    relay.type(b":quit\r")
    ended_with = relay.finish()
    assert kill_if_running(int(relay.log().split()[1]))
    assert ended_with == 143 and time.monotonic() - started < 2
