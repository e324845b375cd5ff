#!/usr/bin/env python3
"""Presses `>` and then `<` in the built program for a crew with a route for each day of two years,
among 23 crews with one for each four weeks, and checks routes.json against dates worked out here.
"""
import datetime
import json
import os
import pty
import select
import subprocess
import termios

DAYS, CREWS = 730, 24
START = datetime.date(2027, 3, 1)


def date(day):
    return str(START + datetime.timedelta(day))


def route(crew, first, last):
    return {
        "crew": f"Crew {crew}",
        "has_cart": False,
        "path": [{"floor": 0, "column": column, "row": 0} for column in range(100)],
        "floor_names": ["Ground"],
        "when": {"first": date(first), "last": date(last)},
    }


def routes(delay):
    """Crew 0 is `delay` days late, and its latest route is saved first."""
    return ([route(0, day + delay, day + delay) for day in reversed(range(DAYS))]
            + [route(crew, day, day + 27) for crew in range(1, CREWS) for day in range(0, DAYS, 28)])


def wait_for(terminal, word):
    """Only the cells that change are drawn, so a sentence may not arrive in one piece."""
    output = b""
    while word not in output:
        assert select.select([terminal], [], [], 120)[0], output
        output += os.read(terminal, 65536)


def check_delay(delay):
    with open("routes.json") as file:
        assert json.load(file) == {"routes": routes(delay)}


with open("floors.txt", "w") as out:
    out.write("floor Ground\nG" + "." * 99 + "\n" + "." * 100 + "\n")
with open("schedule.csv", "w") as out:
    out.write("job,kind,first,last,floors,columns,rows\n")
    out.write(f"Drain,trench,{date(0)},{date(DAYS - 1)},Ground,50,1\n")
with open("routes.json", "w") as out:
    json.dump({"routes": routes(0)}, out)

terminal, other_end = pty.openpty()
termios.tcsetwinsize(terminal, (24, 80))
program = subprocess.Popen([os.environ["PROGRAM"], "."], stdin=other_end, stdout=other_end)
os.close(other_end)
try:
    wait_for(terminal, b"Worker")
    os.write(terminal, b"\t>")
    wait_for(terminal, b"later.")
    check_delay(7)
    os.write(terminal, b"<")
    wait_for(terminal, b"rlier.")  # Its "a" is already there, from "later".
    check_delay(0)
finally:
    program.kill()
    program.wait()
