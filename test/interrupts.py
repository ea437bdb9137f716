"""Measures how long Ctrl-C takes to reach a service."""
import os, signal, threading, time
from pathlib import Path
from harness import wait_for


def note_interrupts():
    """The service calls this. Another thread then notes when each SIGINT arrives, however busy it is."""
    def listen():
        while signal.sigwait([signal.SIGINT]):
            Path("time").write_text(str(time.monotonic()))
            os.rename("time", "signaled")

    signal.pthread_sigmask(signal.SIG_BLOCK, [signal.SIGINT])
    threading.Thread(target=listen, daemon=True).start()


def was_interrupted():
    return os.path.exists("signaled")


def time_interrupt(relay, typed_first=b"", is_terminal_stalled=False):
    """Presses Ctrl-C, and returns the seconds until the service had the signal."""
    Path("signaled").unlink(missing_ok=True)
    pressed = time.monotonic()
    relay.type(typed_first + b"\x03")
    wait = wait_for if is_terminal_stalled else relay.read_until
    wait(was_interrupted, "the signal")
    return float(Path("signaled").read_text()) - pressed
