#!/usr/bin/env python3
"""Runs a week of 10,000 boxes in a room whose thermometer reports every second."""
import datetime
import time

from driver import PROMPTLY, Program, write

BOXES, TROLLEYS, DAY, WEEK = 10_000, 400, 86_400, 7 * 86_400
START = datetime.datetime(2027, 1, 1)


def after(start, seconds):
    return str(start + datetime.timedelta(seconds=seconds))


def write_orders(dues):
    write("orders", "order,customer,due,promised_days,delivered", [f"O{n},Shop,{due},5," for n, due in enumerate(dues)])


def write_week(start):
    """No two boxes are packed in the same second."""
    write("places", "place,kind", ["Cold,room", "Dock,room"] + [f"T{n},trolley" for n in range(TROLLEYS)])
    write("aging", "flower,celsius,rate", ["Rose,2,0.5", "Rose,20,2", "Rose,30,6"])
    write_orders([after(start, WEEK + DAY)] * TROLLEYS)
    write(
        "boxes",
        "box,flower,packed,vase_days,order",
        [f"B{n},Rose,{after(start, n)},10,O{n % TROLLEYS}" for n in range(BOXES)],
    )
    write(
        "scans",
        "time,item,into",
        [f"{start},T{n},Cold" for n in range(TROLLEYS)]
        + [f"{after(start, n)},B{n},T{n % TROLLEYS}" for n in range(BOXES)],
    )
    write(
        "temperatures",
        "time,place,celsius",
        [f"{after(start, at)},Cold,{3.2 if at % 2 else 2}" for at in range(WEEK + 1)],
    )


def with_the_clock_stopped():
    write_week(START)
    with Program("data", "--cautious-rate", "3", "--at", after(START, WEEK)) as program:
        program.wait_for("on track O0 Shop 09 Jan 00:00 25 6.15 5.65 5.00", PROMPTLY)
        with open("data/scans.csv", "a") as scans:
            scans.write("2027-01-07 00:00,T7,Dock\n")
        program.wait_for("MISSED O7* Shop 09 Jan 00:00 25 ~3.70 ~0.70 5.00", PROMPTLY)
        program.quit()


def on_the_real_clock():
    start = datetime.datetime.fromtimestamp(int(time.time()) - WEEK, datetime.timezone.utc)
    write_week(start.replace(tzinfo=None))
    due = int(time.time()) + 30
    first = datetime.datetime.fromtimestamp(due, datetime.timezone.utc).isoformat()
    write_orders([first] + [after(start.replace(tzinfo=None), WEEK + DAY)] * (TROLLEYS - 1))
    with Program("data", "--cautious-rate", "3") as program:
        program.wait_for("on track O0 Shop", PROMPTLY)
        program.wait_for("OVERDUE O0 Shop", due + PROMPTLY - time.time())
        assert time.time() > due, "it was OVERDUE too soon"
        program.quit()


with_the_clock_stopped()
on_the_real_clock()
