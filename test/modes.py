#!/usr/bin/env python3
"""A signal key does what the service has told its terminal to do with it."""
from harness import Relay

# A service that has turned off just the interrupt key isn't killed by it.
with Relay(["sh", "-c", "stty -icanon intr undef; echo ready; head -c 1"]) as relay:
    relay.expect("ready")
    relay.type(b"\x03")
    assert (relay.finish(), relay.log()) == (0, b"ready\n\x03")
