#!/usr/bin/env python3
"""A terminal that reads nothing for 40 s isn't taken for lost, and misses no line."""
import re, time
from harness import Relay
from samples import print_new_messages

with Relay(["sh", "-c", f"{print_new_messages(200_000)}; exit 3"]) as relay:
    time.sleep(40)
    assert relay.finish() == 3
    assert relay.totals() == (200_000, 200_000, 0)
    assert re.findall(r"([a-j]+=)\r\n", relay.text()) == relay.log().decode().split()
