#!/usr/bin/env python3
"""Runs the built program's report on a large site, and checks it against a count made here.

The site has 12 floors of 150 by 80 squares, 400 jobs over two years, and 24 crews. It's run
again after the hoist has been moved from under their routes, and then with the hoist back and a
weekday route for each crew in each four weeks.
"""
import datetime
import json
import os
import random
import re
import subprocess

FLOORS, COLUMNS, ROWS, DAYS, CREWS = 12, 150, 80, 730, 24
HOIST_COLUMN, STAIRS_COLUMN, HOIST_LAST_DAY = 20, 100, 600
START = datetime.date(2027, 3, 1)
rng = random.Random(1)

with open("floors.txt", "w") as out:
    for floor in range(FLOORS):
        out.write(f"floor F{floor}\n" + ("G" if floor == 0 else ".") + "." * (COLUMNS - 1) + "\n")
        out.write(("." * COLUMNS + "\n") * (ROWS - 1))

closures = []
for _ in range(398):
    first, floor = rng.randrange(DAYS - 20), rng.choice([0, rng.randrange(FLOORS)])
    column, row = rng.randrange(COLUMNS - 20), rng.randrange(ROWS - 20)
    closures.append((
        range(first, first + 1 + rng.randrange(20)),
        floor,
        range(column, column + 1 + rng.randrange(20)),
        range(row, row + 1 + rng.randrange(20)),
    ))


def date(day):
    return START + datetime.timedelta(day)


with open("schedule.csv", "w") as out:
    out.write("job,kind,first,last,floors,columns,rows\n")
    floors = f"F0..F{FLOORS - 1}"
    out.write(f"Hoist,hoist,{date(0)},{date(HOIST_LAST_DAY)},{floors},{HOIST_COLUMN + 1},41\n")
    out.write(f"Stairs,stairs,{date(0)},{date(DAYS - 1)},{floors},{STAIRS_COLUMN + 1},1\n")
    for number, (days, floor, columns, rows) in enumerate(closures):
        out.write(f"Job {number},{rng.choice(['trench', 'crane'])},{date(days[0])},{date(days[-1])},"
                  f"F{floor},{columns[0] + 1}..{columns[-1] + 1},{rows[0] + 1}..{rows[-1] + 1}\n")

# Each crew goes south, east to the hoist, up, and east again. A square is (floor, column, row).
paths = []
for crew in range(CREWS):
    top = crew // 2
    paths.append(
        [(0, 0, row) for row in range(40)]
        + [(0, column, 40) for column in range(HOIST_COLUMN)]
        + [(floor, HOIST_COLUMN, 40) for floor in range(top)]
        + [(top, column, 40) for column in range(HOIST_COLUMN, rng.randrange(100, COLUMNS))]
    )


def route(crew, path):
    return {
        "crew": f"Crew {crew}",
        "has_cart": crew % 2 == 0,
        "path": [{"floor": floor, "column": column, "row": row} for floor, column, row in path],
    }


def save(routes):
    with open("routes.json", "w") as out:
        json.dump({"routes": routes}, out)


def broken_days(path):
    days = set(range(HOIST_LAST_DAY + 1, DAYS)) if path[-1][0] > 0 else set()
    for closed, floor, columns, rows in closures:
        if any(f == floor and c in columns and r in rows for f, c, r in path):
            days.update(closed)
    return days


def reported_days(section, remedy=""):
    days = set()
    for period in re.findall(rf"^  Week \S+, ([^(\n]*).*\n.*\n    {remedy}", section, re.MULTILINE):
        start, end = period.split("–")[0].split(), period.split("–")[-1].split()
        first, last = (datetime.datetime.strptime(" ".join(words), "%d %b %Y").date()
                       for words in (start + end[len(start):], end))
        days.update(range((first - START).days, (last - START).days + 1))
    return days


def run_report(paths):
    """Returns each route's path, and its section of the report."""
    report = subprocess.run([os.environ["PROGRAM"], ".", "--report"], check=True,
                            capture_output=True, encoding="utf-8").stdout
    sections = report.split("\n\n")
    assert len(sections) == len(paths)
    for section in sections:
        if "with a cart" in section:
            assert "by Stairs to" not in section, section
    return zip(paths, sections)


save([route(crew, path) for crew, path in enumerate(paths)])
for path, section in run_report(paths):
    assert reported_days(section) == broken_days(path), section

with open("schedule.csv") as file:
    schedule = file.read()
with open("schedule.csv", "w") as out:
    out.write(schedule.replace(f"{floors},{HOIST_COLUMN + 1},", f"{floors},{HOIST_COLUMN + 3},"))

for path, section in run_report(paths):
    if path[-1][0] == 0:
        assert reported_days(section) == broken_days(path), section
        continue
    assert reported_days(section) == set(range(DAYS)) and "Blocked by" not in section, section
    if "with a cart" in section:
        assert reported_days(section, "Cut off") >= set(range(HOIST_LAST_DAY + 1, DAYS)), section

with open("schedule.csv", "w") as out:
    out.write(schedule)

# Each crew moves on to the next one's work every four weeks. Its latest route is saved first.
WEEKDAYS = ["monday", "tuesday", "wednesday", "thursday", "friday"]
spells = [(crew, first, paths[(crew + first // 28) % CREWS])
          for crew in range(CREWS) for first in range(0, DAYS, 28)]
save([
    route(crew, path)
    | {"when": {"first": str(date(first)), "last": str(date(first + 27)), "weekdays": WEEKDAYS}}
    for crew, first, path in sorted(spells, key=lambda spell: -spell[1])
])

broken = {tuple(path): broken_days(path) for path in paths}
for (_, first, _), (path, section) in zip(spells, run_report([path for _, _, path in spells])):
    worked = {day for day in range(first, first + 28) if date(day).weekday() < 5}
    blocked = broken[tuple(path)] & worked
    assert {day for day in reported_days(section) if date(day).weekday() < 5} == blocked, section
    assert sum(map(int, re.findall(r"\((\d+) working day", section))) == len(blocked), section
