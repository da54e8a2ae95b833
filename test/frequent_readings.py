#!/usr/bin/env python3
"""Runs a week of 10,000 boxes in a room whose thermometer reports every second."""
import datetime
import time

from driver import PROMPTLY, Program
from week import DAY, START, WEEK, append, clock, write

BOXES, TROLLEYS = 10_000, 400


def write_orders(dues):
    write("orders", [f"O{n},Shop,{due},5," for n, due in enumerate(dues)])


def write_week(start):
    """No two boxes are packed in the same second."""
    write("places", ["Cold,room", "Dock,room"] + [f"T{n},trolley" for n in range(TROLLEYS)])
    write("aging", ["Rose,2,0.5", "Rose,20,2", "Rose,30,6"])
    write_orders([clock(WEEK + DAY, start)] * TROLLEYS)
    write("boxes", [f"B{n},Rose,{clock(n, start)},10,O{n % TROLLEYS}" for n in range(BOXES)])
    write(
        "scans",
        [f"{start},T{n},Cold" for n in range(TROLLEYS)]
        + [f"{clock(n, start)},B{n},T{n % TROLLEYS}" for n in range(BOXES)],
    )
    write("temperatures", [f"{clock(at, start)},Cold,{3.2 if at % 2 else 2}" for at in range(WEEK + 1)])


def with_the_clock_stopped():
    write_week(START)
    with Program("data", "--cautious-rate", "3", "--at", clock(WEEK)) as program:
        program.wait_for("on track O0 Shop 09 Jan 00:00 25 6.15 5.65 5.00", PROMPTLY)
        append("scans", ["2027-01-07 00:00,T7,Dock"])
        program.wait_for("MISSED O7* Shop 09 Jan 00:00 25 ~3.70 ~0.70 5.00", PROMPTLY)
        program.quit()


def on_the_real_clock():
    start = datetime.datetime.fromtimestamp(int(time.time()) - WEEK, datetime.timezone.utc).replace(tzinfo=None)
    write_week(start)
    due = int(time.time()) + 30
    first = datetime.datetime.fromtimestamp(due, datetime.timezone.utc).isoformat()
    write_orders([first] + [clock(WEEK + DAY, start)] * (TROLLEYS - 1))
    with Program("data", "--cautious-rate", "3") as program:
        program.wait_for("on track O0 Shop", PROMPTLY)
        program.wait_for("OVERDUE O0 Shop", due + PROMPTLY - time.time())
        assert time.time() > due, "it was OVERDUE too soon"
        program.quit()


with_the_clock_stopped()
on_the_real_clock()
