#!/usr/bin/env python3
"""A word is muted in the middle of a flood, and its lines are still logged and found."""
from console import Console
from samples import listing, write_scans

write_scans("first", 1, 10_000)
write_scans("second", 10_001, 20_000)

# The service waits for a file, so that it needn't be sent anything.
with Console("cat first; until test -e go; do sleep 0.01; done; cat second") as console:
    console.expect_row("10,000 received")
    console.type(b":m failed\r")
    console.expect_row("#2")
    open("go", "w").close()
    console.expect_row("20,000 received = 9 shown + 19,991 folded")

    scans, muted = (console.screen()[console.find_row(number)] for number in ["#1", "#2"])
    assert scans.split()[1] == "17,991" and scans.endswith(" status=ok")
    assert muted.split()[1] == "2,000" and muted.endswith(" muted: failed")
    assert console.search(":s failed", "2,000 of 20,000 found: failed")[-1:] == listing([20_000])
    assert console.log().decode() == open("first").read() + open("second").read()
    assert open("sent").read() == ""
