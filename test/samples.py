"""Output for the services to print."""


def scan(n):
    status = "FAILED" if n > 10_000 and n % 5 == 0 else "ok"
    return f"scan PK{100_000 + n % 1000} depot={'Leeds' if n % 2 else 'York'} status={status}"


def write_scans(path, first, last):
    with open(path, "w") as file:
        file.writelines(scan(n) + "\n" for n in range(first, last + 1))


def listing(numbers):
    """How a search lists those scans."""
    return [f"{n:,}: {scan(n)}" for n in numbers]


DIGITS_TO_LETTERS = str.maketrans("0123456789", "abcdefghij")


def word(n):
    """A different word for each number. It has no digit, or the relay would take it for an id that varies."""
    return str(n).translate(DIGITS_TO_LETTERS)


def new_message(n):
    """No two of these have the same key, so each is a new template and is shown."""
    return f"{word(n)}= x"


def print_new_messages(count):
    """A shell command that quickly prints that many lines like `bc=`, which are all shown for the same reason."""
    return f"seq {count} | tr 0-9 a-j | sed 's/$/=/'"
