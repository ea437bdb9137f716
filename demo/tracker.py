#!/usr/bin/env python3
"""A pretend parcel tracking service, which prints some 400 lines a second and takes commands."""
import random, select, sys, time

DEPOTS = ["Leeds", "York", "Bristol", "Dover", "Glasgow"]
places = {}


def event():
    parcel, depot = f"PK{random.randrange(100000, 101000)}", random.choice(DEPOTS)
    places[parcel] = depot
    dice = random.random()
    if dice < 0.0003:
        return f"WARN belt {random.randrange(1, 9)} has jammed at {depot}"
    if dice < 0.7:
        status = "DAMAGED" if random.random() < 0.0005 else "ok"
        return f"INFO scan parcel={parcel} depot={depot} status={status}"
    if dice < 0.93:
        return f"INFO loaded {parcel} onto van {random.randrange(1, 60)}"
    return f"INFO delivered {parcel} after {random.randrange(4, 72)}h, signed for"


def answer(command):
    match command.split():
        case ["where", parcel]:
            print(f"{parcel} was last seen at {places.get(parcel, 'no depot')}")
        case ["depots"]:
            for depot in DEPOTS:
                print(f"{depot:10} holds {list(places.values()).count(depot)} parcels")
        case _:
            print("commands: where PARCEL, depots")


print("tracker is ready. Try: where PK100042")
try:
    while True:
        for _ in range(4):
            print(time.strftime("%H:%M:%S"), event())
        if select.select([sys.stdin], [], [], 0.01)[0]:
            command = sys.stdin.readline()
            if not command:
                break
            answer(command)
except KeyboardInterrupt:
    print("tracker was interrupted, and is shutting down")
