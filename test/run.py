#!/usr/bin/env python3
"""Types into the built program, $PROGRAM, on a pseudo-terminal, and checks the files it writes."""
import datetime
import fcntl
import glob
import json
import os
import pty
import random
import struct
import subprocess
import termios
import time

DAYS = ["monday", "tuesday", "wednesday", "thursday", "friday", "saturday", "sunday"]


def run(arguments, keys):
    """Types the keys once the board is up, and returns all that the program drew."""
    keyboard, terminal = pty.openpty()
    fcntl.ioctl(terminal, termios.TIOCSWINSZ, struct.pack("4H", 24, 80, 0, 0))
    program = subprocess.Popen([os.environ["PROGRAM"], *arguments], stdin=terminal, stdout=terminal)
    os.close(terminal)

    drawn = b""
    while b"quit" not in drawn:
        drawn += os.read(keyboard, 4096)

    os.write(keyboard, keys.encode())
    try:
        while chunk := os.read(keyboard, 4096):
            drawn += chunk
    except OSError:
        pass  # The program has closed the terminal.

    assert program.wait() == 0
    return drawn.decode()


def saved(path, table):
    with open(path) as file:
        return [record for _, record in json.load(file)[table]]


def numbered(records):
    return [[number, record] for number, record in enumerate(records)]


def large_agency(walkers):
    """Every dog goes out every day, with a walker chosen at random, so keys are always moving."""
    rng = random.Random(1)
    dogs = list(range(walkers * 3 * 5))
    stops = []
    for day in DAYS:
        rng.shuffle(dogs)
        groups = iter(dogs[at:at + 5] for at in range(0, len(dogs), 5))
        for walker in range(walkers):
            cell = {"walker": walker, "day": day}
            visit = rng.choice([7, 18]) * 60
            stops.append({**cell, "start": visit, "travel": 0, "stay": 15, "site": "office"})
            for hour in (8, 11, 14):
                stops.append({**cell, "start": hour * 60 + rng.randrange(60), "travel": 30,
                              "stay": 60, "site": {"park": rng.randrange(8)}, "dogs": next(groups)})

    now = time.localtime()
    return {
        "as_of": {"date": time.strftime("%Y-%m-%d", now), "minute": now.tm_hour * 60 + now.tm_min},
        "walkers": numbered({"name": f"Walker {n}", "max_dogs": 6} for n in range(walkers)),
        "parks": numbered({"name": f"Park {n}"} for n in range(8)),
        "homes": numbered({"owner": f"Owner {n}", "address": ""} for n in sorted(dogs)),
        "dogs": numbered({"name": f"Dog {n}", "home": n} for n in sorted(dogs)),
        "keys": numbered({"home": n, "number": 1, "holder": "office"} for n in sorted(dogs)),
        "stops": numbered(stops),
    }


def test_a_change_outlasts_the_program():
    run(["--sample"], "6aZoë\rq")
    assert [walker["name"] for walker in saved("dogwalks.json", "walkers")][-1] == "Zoë"


def test_a_large_agency():
    with open("large.json", "w") as file:
        json.dump(large_agency(walkers=30), file)

    started = time.monotonic()
    run(["large.json"], "j j 345672pq")
    print(f"30 walkers and 450 dogs took {time.monotonic() - started:.1f} s")
    [printout] = glob.glob("sheets/*.txt")
    with open(printout) as file:
        assert len(file.read().split("\f")) == 30


def test_a_large_agency_during_its_office_visits():
    set_clock(6, 0)
    with open("visits.json", "w") as file:
        json.dump(large_agency(walkers=30), file)

    # The visits are from 7:00 to 7:15. One key is checked in, and the rest outlast a restart.
    for moved in (1, 2):
        set_clock(7, 2 * moved)
        started = time.monotonic()
        run(["visits.json"], "c \r\rq")
        print(f"a check-in during the visits took {time.monotonic() - started:.1f} s")
        assert sum(key["holder"] != "office" for key in saved("visits.json", "keys")) == moved


def test_a_large_agency_by_date():
    set_clock(3, 0)
    with open("dates.json", "w") as file:
        json.dump(large_agency(walkers=30), file)

    # One dog is taken off a walk in each week, and its walker is away for a year from tomorrow.
    tomorrow = datetime.date.today() + datetime.timedelta(days=1)
    last = tomorrow + datetime.timedelta(days=365)
    started = time.monotonic()
    run(["dates.json"], f"djjx\r]x\r6va{tomorrow}\t{last}\r\r\x1b1nq")
    print(f"two dated changes and an absence took {time.monotonic() - started:.1f} s")
    with open("dates.json") as file:
        agency = json.load(file)

    assert len(agency["dated"]) == 2
    assert [absence["last"] for absence in agency["absences"]] == [str(last)]


def test_a_large_ring_of_keys():
    set_clock(3, 0)
    agency = large_agency(walkers=30)
    for _, key in agency["keys"][1:]:
        key["holder"] = {"walker": 0}

    agency["keys"][0][1]["holder"] = {"walker": 1}
    with open("ring.json", "w") as file:
        json.dump(agency, file)

    started = time.monotonic()
    run(["ring.json"], "6b\rq")
    print(f"handing in 449 keys took {time.monotonic() - started:.1f} s")
    holders = [key["holder"] for key in saved("ring.json", "keys")]
    assert holders == [{"walker": 1}] + ["office"] * 449


def test_a_weekly_change_once_the_walks_are_over():
    set_clock(17, 15)
    agency = large_agency(walkers=30)
    with open("evening.json", "w") as file:
        json.dump(agency, file)

    # Walker 0's first walk today moves to the evening. Her office visit may come before it.
    visit = DAYS.index(time.strftime("%A").lower()) * 30 * 4
    down = "j" if agency["stops"][visit][1]["start"] == 7 * 60 else ""
    started = time.monotonic()
    run(["evening.json"], f"{down}e\x1520:00\r\rq")
    print(f"sending five dogs out again took {time.monotonic() - started:.1f} s")
    assert saved("evening.json", "stops")[visit + 1]["start"] == 20 * 60


def set_clock(hour, minute):
    """Picks a time zone in which it's that time now."""
    utc = time.gmtime()
    behind = (utc.tm_hour - hour) * 60 + utc.tm_min - minute
    os.environ["TZ"] = f"TEST{'-' if behind < 0 else '+'}{abs(behind) // 60}:{abs(behind) % 60:02}"
    time.tzset()


if __name__ == "__main__":
    set_clock(3, 0)  # No handover falls due at night.
    test_a_change_outlasts_the_program()
    test_a_large_agency()
    test_a_large_agency_during_its_office_visits()
    test_a_large_agency_by_date()
    test_a_large_ring_of_keys()
    test_a_weekly_change_once_the_walks_are_over()
