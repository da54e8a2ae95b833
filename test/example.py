#!/usr/bin/env python3
"""Types into the built program, on a copy of the example's files."""
import pathlib
import shutil

from driver import Program

shutil.copytree(pathlib.Path(__file__).parent.parent / "example", "data")

with Program("data", "--cautious-rate", "3", "--at", "2027-01-07 12:00") as program:
    program.wait_for("AT RISK A-1043 De Vries Bloemen 08 Jan 18:00 4 ~10.80 ~8.78 9.00")
    program.wait_for("OFF ROUTE A-1044 Fleurs du Nord 09 Jan 06:00 3 11.49 ~10.43 10.00")
    program.press("/fleurs\r\r\rf")
    program.wait_for("Off route: it should be in Truck 1.")
    program.wait_for("08 Jan 20:00 4h 00m anywhere ? ~0.50 ~10.53")

    # T-04 went to the dock empty.
    program.press("2/b-113\r\r")
    program.wait_for("Now: Cold room, ")
    program.wait_for("07 Jan 08:15 3h 45m Cold room")

    program.press("1/vries\r\r\r")
    program.wait_for("Truck 2 › T-03 no reading ~0.25")
    program.press("++++")
    program.wait_for("Truck 2 › T-03 no reading ~0.33")

    # T-03 really went back to the cold room, whose thermometer worked.
    with open("data/scans.csv", "a") as scans:
        scans.write("2027-01-07 05:00,T-03,Cold room\n")
    program.wait_for("Now: Cold room › T-03")
    program.press("1")
    program.wait_for("on track A-1043*")
    program.wait_for("The latest scans recalculated 4 boxes.")
    program.quit()
