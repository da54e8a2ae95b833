#!/usr/bin/env python3
"""Runs a large exporter's week: 10,000 boxes, and 40 thermometers that report every minute."""
import time

from driver import Program
from week import WEEK, append, clock, write

BOXES, PER_TROLLEY, PER_ORDER, ROOMS, MINUTES = 10_000, 25, 10, 40, WEEK // 60
TROLLEYS = BOXES // PER_TROLLEY
CLOCK = [clock(minute * 60) for minute in range(MINUTES + 1)]

write("places", [f"R{n},room" for n in range(ROOMS)] + [f"T{n},trolley" for n in range(TROLLEYS)])
write("aging", ["Rose,0,0", "Rose,10,1", "Rose,30,5"])
write("orders", [f"O{n},Shop,{CLOCK[-1]},7," for n in range(BOXES // PER_ORDER)])
write("boxes", [f"B{n},Rose,{CLOCK[0]},12,O{n // PER_ORDER}" for n in range(BOXES)])
write(
    "scans",
    [f"{CLOCK[0]},B{n},T{n // PER_TROLLEY}" for n in range(BOXES)]
    + [f"{CLOCK[at]},T{n},R{(n + at // 720) % ROOMS}" for n in range(TROLLEYS) for at in range(0, MINUTES, 720)],
)

# Each room swings between 4 and 6 °C, so the week costs exactly 3.5 days.
write("temperatures", [f"{CLOCK[at]},R{n},{4 + at % 2 * 2}" for at in range(MINUTES) for n in range(ROOMS)])

started = time.monotonic()
with Program("data", "--cautious-rate", "6.5", "--at", CLOCK[-1]) as program:
    program.wait_for("on track O0 Shop 08 Jan 00:00 10 8.50 8.50 7.00")
    print(f"started in {time.monotonic() - started:.1f} s")

    # The last trolley was left outside for its last six hours.
    started = time.monotonic()
    append("scans", [f"{CLOCK[-361]},T{TROLLEYS - 1},"])
    program.wait_for("The latest scans recalculated 25 boxes.")
    print(f"took in a late scan in {time.monotonic() - started:.1f} s")

    program.press("2/b9999\r\r")
    program.wait_for("Packed with 12.00 days, ~7.00 left")

    # Each order is put off by 1000 hours, at 0.1 days a day. O0's route has as many legs as one can.
    started = time.monotonic()
    write("routes", [f"Longest,{n / 100:.2f},,1" for n in range(100_001)] + [f"Usual,{n * 50},,1" for n in range(20)])
    due = clock(WEEK + 1000 * 3600)
    write(
        "orders",
        [f"O{n},Shop,{due},1,,{'Usual' if n else 'Longest'}" for n in range(BOXES // PER_ORDER)],
        extra_columns=["route"],
    )
    program.press("1/o0\r")
    program.wait_for("on track O0 Shop 18 Feb 16:00 10 8.50 4.33 1.00")
    print(f"took in the routes in {time.monotonic() - started:.1f} s")

    program.press("\r\rf\x1b[F")
    program.wait_for("18 Feb 15:59 36s anywhere 1 0.00 4.33")

    # Each trolley was unloaded at every stop and reloaded before the next. Now they all leave empty.
    started = time.monotonic()
    lines = [f"{CLOCK[at]},T{n},unloaded" for n in range(TROLLEYS) for at in range(60, MINUTES, 720)]
    lines += [f"{CLOCK[at - 60]},B{n},T{n // PER_TROLLEY}" for n in range(BOXES) for at in range(720, MINUTES, 720)]
    lines += [f"{CLOCK[-61]},T{n}," for n in range(TROLLEYS)]
    append("scans", lines)

    # The present rate of 0.6 is forecast for the first 50 hours.
    program.press("2/b9999\r")
    program.wait_for("B9999* Rose O999 R12 6 8.50 3.29")
    print(f"took in the unloadings in {time.monotonic() - started:.1f} s")
    program.press("3")
    program.wait_for("No problems.")
    program.quit()
