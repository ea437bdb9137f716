#!/usr/bin/env python3
"""A terminal that reads nothing for 40 s isn't taken for lost, and misses no line."""
import re, time
from harness import Relay

with Relay(["sh", "-c", "seq 0 199999 | tr 0-9 a-j | sed 's/$/=/'; exit 3"]) as relay:
    time.sleep(40)
    assert relay.finish() == 3
    assert relay.totals() == (200_000, 200_000, 0)
    assert re.findall(r"([a-j]+=)\r\n", relay.text()) == relay.log().decode().split()
