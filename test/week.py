"""Writes a large week's files into the folder "data"."""
import datetime
import pathlib

DAY = 86_400
WEEK = 7 * DAY
START = datetime.datetime(2027, 1, 1)

HEADERS = {
    "places": "place,kind",
    "aging": "flower,celsius,rate",
    "routes": "route,hours_before_due,place,celsius",
    "orders": "order,customer,due,promised_days,delivered",
    "boxes": "box,flower,packed,vase_days,order",
    "scans": "time,item,into",
    "temperatures": "time,place,celsius",
}


def clock(seconds, start=START):
    """Returns the time that's this long after the week's start, as the files have it."""
    return str(start + datetime.timedelta(seconds=seconds))


def write(name, lines, extra_columns=()):
    header = ",".join([HEADERS[name], *extra_columns])
    pathlib.Path("data").mkdir(exist_ok=True)
    pathlib.Path(f"data/{name}.csv").write_text("\n".join([header, *lines, ""]))


def append(name, lines):
    with open(f"data/{name}.csv", "a") as file:
        file.write("\n".join([*lines, ""]))
