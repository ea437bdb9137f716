#!/usr/bin/env python3
"""Searches find just this run's lines, whatever else happens to the log."""
import os, re, sys
from console import Console
from samples import listing, write_scans

write_scans("first", 1, 10_000)
write_scans("second", 10_001, 20_000)


def expect_list(console, command, title, rows):
    console.search(command, title)
    assert console.page_back(title, rows[0]) == rows


with Console("cat first second") as console:
    console.expect_row("20,000 received")
    def state():
        return console.screen()[-2], console.screen()[console.find_row("#1")].split()[1], console.log()
    before = state()
    expect_list(console, ":search pk100042", "20 of 20,000 found: pk100042", listing(range(42, 20_000, 1000)))
    assert console.search(":s PK9", "0 of 20,000 found: PK9") == []
    console.type(b":s\r")
    console.expect_row("flood: usage: :search WORD...")

    expect_list(console, ":s FAILED", "2,000 of 20,000 found: FAILED",
                listing(range(10_005, 12_501, 5)) + ["... 1,000 more ..."] + listing(range(17_505, 20_001, 5)))
    expect_list(console, ":s failed york", "1,000 of 20,000 found: failed york", listing(range(10_010, 20_001, 10)))
    assert state() == before and open("sent").read() == ""

    os.truncate("log", len(open("first").read()) + 10)
    page = console.search(":s scan", "10,000 of 20,000 found, 10,000 not searched: scan")
    assert page[-1:] == listing([10_000])
    os.truncate("log", 0)
    assert console.search(":s PK100042", "0 of 20,000 found, 20,000 not searched") == []

for rotate, title, first in [
    (": > log", "10 of 20,000 found, 10,000 not searched: PK100042", 10_042),
    ("echo other PK100042 > log", "10 of 20,000 found, 10,000 not searched: PK100042", 10_042),
    ("rm log", "10 of 20,000 found, 10,000 not searched: PK100042", 10_042),
    ("mv log log.1; touch log", "20 of 20,000 found: PK100042", 42),
]:
    with Console(f"cat first; read go; {rotate}; cat second") as console:
        console.expect_row("10,000 received")
        console.type(b"go\r")
        console.expect_row("20,000 received")
        expect_list(console, ":s PK100042", title, listing(range(first, 20_000, 1000)))

with Console(r"echo old PK7 >> log; printf 'PK\033[1m7 lost\n\033]0;PK7\007fine\npk70 found\n'; read go;"
             r"echo other PK7 >> log; printf 'PK7 back\nPK7 wai'") as console:
    console.expect_row("3 received")
    console.type(b"go\r")
    console.expect_row("PK7 wai")
    assert console.search(":s PK7", "3 of 4 found: PK7") == ["1: PK7 lost", "3: pk70 found", "4: PK7 back"]

# Another program adds to the log all the time, and so also between a look at its size and a write.
with open("rival.py", "w") as file:
    file.write("import os\nlog = os.open('log', os.O_WRONLY | os.O_APPEND)\n"
               "for _ in range(5_000_000): os.write(log, b'other PK100042\\n')\n")
with Console(f"{sys.executable} rival.py & until test -s log; do :; done; cat first second; kill $!") as console:
    console.expect_row("20,000 received")
    expect_list(console, ":s PK100042", "20 of 20,000 found: PK100042", listing(range(42, 20_000, 1000)))

with open("long", "w") as file:
    file.write("x" * 65_534 + "PK7" + "x" * 100_000 + "end\n")
with Console("cat long") as console:
    console.expect("xend\r\n")
    assert console.search(":s end PK7", "1 of 1 found: end PK7")[-1].endswith("xPK...")

# 200,000 scans come at 20,000 a second.
write_scans("scans", 1, 200_000)
with Console("split -l 500 scans part; for part in part*; do cat $part; sleep 0.025; done") as console:
    console.pass_time(5)  # That's half of them.
    console.type(b":follow PK100042\r")
    console.expect_row("200,000 received", seconds=90)
    def title():
        return re.search(r"(\d+) of [\d,]+ found: PK100042", "\n".join(console.screen()))
    console.read_until(title, "the results")
    after = console.text().partition("> :follow PK100042\r\n")[2]
    found, shown = int(title()[1]), len(re.findall(r"scan PK100042 depot=York status=ok\r\n", after))
    print(f":follow found {found} and showed {shown}")
    assert found > 0 and shown > 0 and found + shown == 200
