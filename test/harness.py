"""Runs the built relay on a real pseudo-terminal."""
import fcntl, os, pty, re, select, signal, struct, sys, termios, time

HELPERS = os.path.dirname(os.path.abspath(__file__))
ESCAPES = re.compile(rb"\x1b\[[ -?]*[@-~]|\x1b\][^\x07\x1b]*(\x07|\x1b\\)")


def python(source):
    return [sys.executable, "-c", source]


def wait_for(condition, what, seconds=30):
    deadline = time.monotonic() + seconds
    while not condition():
        assert time.monotonic() < deadline, f"timed out waiting for {what}"
        time.sleep(0.002)


def state_of(pid):
    """The letter that ps would show, such as T for a paused process, or X if there's none."""
    try:
        with open(f"/proc/{pid}/stat") as file:
            return file.read().rpartition(")")[2].split()[0]
    except (FileNotFoundError, ProcessLookupError):
        return "X"


def pause(pid):
    os.kill(pid, signal.SIGSTOP)
    wait_for(lambda: state_of(pid) == "T", "the pause")


def kill_if_running(pid):
    """Returns whether it was running."""
    if state_of(pid) in "XZ":
        return False
    os.kill(pid, signal.SIGKILL)
    return True


class Relay:
    def __init__(self, command, options=("--log", "log")):
        for name in ["log", "ready", "signaled"]:
            if os.path.exists(name):
                os.remove(name)
        self.output = bytearray()
        self.pid, self.terminal = pty.fork()
        if self.pid == 0:
            fcntl.ioctl(0, termios.TIOCSWINSZ, struct.pack("4H", 24, 100, 0, 0))
            program = os.environ["PROGRAM"]
            # A service that's in Python can import these helpers too.
            variables = {**os.environ, "TERM": "xterm", "PYTHONPATH": HELPERS}
            os.execve(program, [program, *options, *command], variables)

    def __enter__(self):
        return self

    def __exit__(self, *_):
        if self.pid:
            os.kill(self.pid, signal.SIGKILL)
            self.wait()
        self.hang_up()

    def hang_up(self):
        if self.terminal is not None:
            os.close(self.terminal)
            self.terminal = None

    def type(self, keys):
        while keys:
            keys = keys[os.write(self.terminal, keys):]

    def read(self, size=1 << 16):
        """Takes what has been drawn, and returns False once the relay has closed the terminal."""
        if select.select([self.terminal], [], [], 0.01)[0]:
            try:
                chunk = os.read(self.terminal, size)
            except OSError:
                return False
            self.output += chunk
            return bool(chunk)
        return True

    def text(self):
        return ESCAPES.sub(b"", self.output).decode(errors="replace")

    def read_until(self, condition, what, seconds=30):
        deadline = time.monotonic() + seconds
        while not condition():
            assert time.monotonic() < deadline, f"timed out waiting for {what}: {self.text()[-500:]}"
            self.read()

    def pass_time(self, seconds):
        ends = time.monotonic() + seconds
        self.read_until(lambda: time.monotonic() > ends, "a pause")

    def expect(self, text):
        self.read_until(lambda: text in self.text(), text)

    def wait(self):
        _, status = os.waitpid(self.pid, 0)
        self.pid = None
        return os.waitstatus_to_exitcode(status)

    def finish(self):
        """Reads to the end, and returns the exit code."""
        if self.terminal is not None:
            self.read_until(lambda: not self.read(), "the relay to end", seconds=100)
        return self.wait()

    def expect_end(self, code, seconds, slack=2):
        """Reads to the end, which has to come that many seconds after this call."""
        started = time.monotonic()
        ended_with = self.finish()
        took = time.monotonic() - started
        assert ended_with == code and seconds - 0.5 < took < seconds + slack, (ended_with, took)

    def has_restored_modes(self):
        """Whether the terminal has the modes that it began with, which are any new terminal's."""
        master, other = pty.openpty()
        with open(master), open(other):
            return termios.tcgetattr(self.terminal) == termios.tcgetattr(master)

    def totals(self):
        """The closing line's lines received, shown and folded."""
        found = re.search(r"flood: ([\d,]+) received = ([\d,]+) shown \+ ([\d,]+) folded", self.text())
        return tuple(int(number.replace(",", "")) for number in found.groups())

    def log(self):
        with open("log", "rb") as file:
            return file.read()
