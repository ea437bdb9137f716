#!/usr/bin/env python3
"""A long search is quicker than the folding was, takes little memory, and holds nothing up."""
import itertools, os, statistics, string, sys, time
from console import ESCAPE, PAGE_UP, Console
from interrupts import time_interrupt
from samples import listing, scan, write_scans

# Prints the output, notes when each signal arrives, and repeats what's typed.
with open("service.py", "w") as file:
    file.write("""
import shutil, sys
from interrupts import note_interrupts
note_interrupts()
shutil.copyfileobj(open("output", "rb"), sys.stdout.buffer)
sys.stdout.flush()
for line in sys.stdin: print("got", line, end="")
""")
SERVICE = f"exec {sys.executable} service.py"


def start_search(console, words):
    console.type(f":s {words}\r".encode())
    console.expect_row("searching")


def abandon(console):
    console.type(ESCAPE)
    console.read_until(lambda: console.find_row("searching") is None, "the search to close")


def check_interrupts(console, name, words):
    delays = []
    for _ in range(5):
        start_search(console, words)
        delays.append(time_interrupt(console))
        abandon(console)

    # The median has the tighter limit, since a busy machine can delay any one press.
    print(f"{name}: Ctrl-C took {max(delays) * 1000:.1f} ms at worst")
    assert statistics.median(delays) < 0.1 and max(delays) < 0.5


def check_quit(console, words):
    with open("log") as log:
        os.fsync(log)  # The relay would wait for this even without a search.
    start_search(console, words)
    typed = time.monotonic()
    console.type(b":quit\r")
    assert console.finish() == 128 + 15
    print(f":quit took {time.monotonic() - typed:.2f} s")
    assert time.monotonic() - typed < 3


def peak_megabytes(console):
    with open(f"/proc/{console.pid}/status") as file:
        return int(file.read().partition("VmHWM:")[2].split()[0]) >> 10


write_scans("output", 1, 5_000_000)
with Console(SERVICE) as console:
    started = time.monotonic()
    console.expect_row("5,000,000 received", seconds=120)
    folded = time.monotonic()
    title = "5,000,000 of 5,000,000 found: scan"
    assert console.search(":s scan", title)[-1:] == listing([5_000_000])
    fold_time, search_time = folded - started, time.monotonic() - folded
    print(f"folded in {fold_time:.1f} s, searched in {search_time:.1f} s, {peak_megabytes(console)} MB")
    assert search_time < fold_time and peak_megabytes(console) < (os.path.getsize("log") >> 20) / 4
    console.type(PAGE_UP * 62)
    console.expect_row("... 4,999,000 more ...")

    check_interrupts(console, "5,000,000 scans", "scan")
    console.pass_time(2 * search_time)  # Any late results would have come by then.
    assert console.find_row(title) is None

    start_search(console, "scan")
    console.type(b"scan\r")
    console.expect_row("got scan")
    assert console.find_row("searching") is not None
    console.expect_row(title)

    # A cut among the latest million lines costs no line before it, and an earlier one up to 36 KiB.
    # The service's reply was one more line.
    thousand = sum(len(scan(n)) + 1 for n in range(11_000, 12_000))
    os.truncate("log", os.path.getsize("log") - 990 * thousand)
    console.search(":s PK9", "0 of 5,000,001 found, 990,001 not searched: PK9")
    os.truncate("log", os.path.getsize("log") - 110 * thousand)
    console.search(":s PK9", "0 of 5,000,001 found, 1,100,")
    check_quit(console, "scan")

# As many words as can be typed, which all come at the end of each of the longest lines.
words = " ".join("a" + "".join(pair) + "a" for pair in itertools.product(string.ascii_lowercase + "012", repeat=2))[:4089]
with open("output", "w") as file:
    file.writelines(f"{'a' * 61_000}{words.replace(' ', '')}\n" for _ in range(1000))
with Console(SERVICE) as console:
    console.expect_row("1,000 received", seconds=120)
    check_interrupts(console, "the longest lines", words)

# Even more words, in as many lines as a read can hold. This search would take over a minute.
with open("output", "w") as file:
    file.write("a\n" * 5_000_000)
with Console(SERVICE) as console:
    console.expect_row("5,000,000 received", seconds=120)
    check_interrupts(console, "the most words and lines", "a " * 2000)
    check_quit(console, "a " * 2000)
