#!/usr/bin/env python3
"""Runs random weeks of frequent readings, whose 10,000 boxes share as little as they can.

Each box is packed, taken out to the dock and delivered at its own times, and there are many flowers.
However the readings go, the program has to be prompt, and to count every one of them.
"""
import itertools
import random

from driver import PROMPTLY, Program
from week import DAY, WEEK, append, clock, write

BOXES, FLOWERS = 10_000, 40
CLOCK = [clock(second) for second in range(WEEK + 1)]

# Each second has one of these. A table goes from 0 to 10 °C, and None is a second with no reading.
WEATHERS = {"in the table": [1, 2, 7], "on and off the table": [-1, 2, 11], "often missing": [2, 7, None]}


def rate(flower, celsius):
    """This is in thousandths, and the cautious rate is 3."""
    return celsius * (100 + flower) if celsius in range(11) else 3000


def run_week(weather, draw):
    seconds = draw.choices(weather, k=WEEK)
    counts = {celsius: [0, *itertools.accumulate(each == celsius for each in seconds)] for celsius in weather}

    # A box is in the cold room from each even time to the next, and its last is its delivery.
    times = [sorted(draw.sample(range(WEEK), draw.choice([2, 4, 8]))) for _ in range(BOXES)]

    def days_left(box):
        life, is_estimated = 30 * DAY * 1000, False
        for at, (since, until) in enumerate(itertools.pairwise(times[box])):
            spent = {None: until - since} if at % 2 else {c: counts[c][until] - counts[c][since] for c in weather}
            life -= sum(count * rate(box % FLOWERS, celsius) for celsius, count in spent.items())
            is_estimated |= any(count and celsius not in range(11) for celsius, count in spent.items())
        return f"{'~' * is_estimated}{life // (DAY * 10) / 100:.2f}"

    write("places", ["Cold,room", "Dock,room"])
    write("aging", [f"F{n},{c},{rate(n, c) / 1000}" for n in range(FLOWERS) for c in (0, 10)])
    write("orders", [f"O{n},Shop,{CLOCK[WEEK]},1,{CLOCK[own[-1]]}" for n, own in enumerate(times)])
    write("boxes", [f"B{n},F{n % FLOWERS},{CLOCK[own[0]]},30,O{n}" for n, own in enumerate(times)])
    write(
        "scans",
        [f"{CLOCK[t]},B{n},{'Dock' if at % 2 else 'Cold'}" for n, own in enumerate(times) for at, t in enumerate(own)],
    )
    write("temperatures", [f"{CLOCK[at]},Cold,{celsius}" for at, celsius in enumerate(seconds) if celsius is not None])

    with Program("data", "--cautious-rate", "3", "--reading-lasts", "1s", "--at", CLOCK[WEEK]) as program:
        program.wait_for("Flower Freshness Ledger", PROMPTLY)
        for box in draw.sample(range(BOXES), 5):
            program.press(f"1/o{box} shop\r")
            program.wait_for(f"O{box} Shop 08 Jan 00:00 1 {days_left(box)} ", PROMPTLY)

        # The last of them spent the middle third of its first stay on the dock.
        packed, moved = times[box][:2]
        times[box][1:1] = out, back = (2 * packed + moved) // 3, (packed + 2 * moved) // 3
        append("scans", [f"{CLOCK[out]},B{box},Dock", f"{CLOCK[back]},B{box},Cold"])
        program.wait_for(f"O{box}* Shop 08 Jan 00:00 1 {days_left(box)} ", PROMPTLY)
        program.quit()


for name, weather in WEATHERS.items():
    print(f"readings that are {name}", flush=True)
    run_week(weather, random.Random(name))
