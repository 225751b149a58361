#!/usr/bin/env python3
"""Types into the built program on a pseudo-terminal, with a small and a very large set of reports."""
import csv
import datetime
import fcntl
import itertools
import json
import math
import os
import pty
import random
import select
import struct
import subprocess
import termios
import time
from pathlib import Path


def write_reports(count):
    rng = random.Random(count)
    with open("reports.csv", "w") as file:
        print("id,time,latitude,longitude,markings", file=file)
        for number in range(count):
            when = f"2026-10-{rng.randint(10, 20)} {rng.randint(7, 17):02}:{rng.randrange(60):02}"
            markings = ";".join(f"{part}={rng.choice('ab????')}" for part in ("age", "sex", "ring"))
            print(f"r{number},{when},{52 + rng.random()},{rng.random()},{markings}", file=file)


def radians(row):
    return [math.radians(round(float(row[name]), 6)) for name in ("latitude", "longitude")]


def is_too_fast(a, b):
    (lat_a, lon_a), (lat_b, lon_b) = radians(a), radians(b)
    east = math.cos(lat_a) * math.cos(lat_b) * math.sin((lon_b - lon_a) / 2) ** 2
    metres = 2 * 6_371_008.8 * math.asin(math.sqrt(math.sin((lat_b - lat_a) / 2) ** 2 + east))
    gap = datetime.datetime.fromisoformat(a["time"]) - datetime.datetime.fromisoformat(b["time"])
    return math.ceil(metres) * 3600 > 40_000 * abs(gap.total_seconds())


def cannot_be_one_bird(a, b):
    markings = zip(a["markings"].split(";"), b["markings"].split(";"))
    return is_too_fast(a, b) or any(one != other and "?" not in one + other for one, other in markings)


def check_rules(saved):
    """Checks the saved review against the CSV, with none of the program's own code."""
    with open("reports.csv") as file:
        rows = {row["id"]: row for row in csv.DictReader(file)}

    def pairs(ids):
        return itertools.combinations([rows[name] for name in ids], 2)

    assert sorted(sum(saved["journeys"], [])) == sorted(rows)
    for journey in saved["journeys"]:
        assert all(a["time"] <= b["time"] and not cannot_be_one_bird(a, b) for a, b in pairs(journey))

    by_travel, overall = saved["lower_bound_by_travel"], saved["lower_bound_overall"]
    assert 1 < by_travel["birds"] == len(by_travel["witnesses"])
    assert by_travel["birds"] <= overall["birds"] == len(overall["witnesses"])
    assert all(is_too_fast(a, b) for a, b in pairs(by_travel["witnesses"]))

    journey_of = {name: journey for journey in saved["journeys"] for name in journey}
    for first, second in itertools.combinations(overall["witnesses"], 2):
        links = itertools.product(journey_of[first], journey_of[second])
        assert any(cannot_be_one_bird(rows[a], rows[b]) for a, b in links)


def wait_for(terminal, text):
    started, output = time.monotonic(), b""
    while text not in output:
        assert select.select([terminal], [], [], 60)[0], f"it didn't show {text}, but {output}"
        output += os.read(terminal, 65536)
    return time.monotonic() - started


def check_edits(command, saved):
    """Gives every report an answer, and then edits them all."""
    ids = [report["id"] for report in saved["reports"]]
    saved["answers"] += [{"a": a, "b": b, "verdict": "unknown"} for a, b in zip(ids, ids[1:])]
    reports, review_file = Path(command[1]), Path(command[2])
    review_file.write_text(json.dumps(saved))
    reports.write_text(reports.read_text().replace("2026-10", "2026-11"))

    def run(*options):
        return subprocess.run([*command, *options], input="", capture_output=True, text=True,
                              start_new_session=True, timeout=60)

    stopped = run()
    assert stopped.returncode == 1 and stopped.stderr.count("the time was") == len(ids)
    assert review_file.read_text() == json.dumps(saved)
    listed = run("--edited", "forget").stderr
    assert all("  {a} and {b} ({verdict})\n".format(**answer) in listed for answer in saved["answers"])
    assert json.loads(review_file.read_text())["answers"] == []


def review(count):
    write_reports(count)
    terminal, device = pty.openpty()
    fcntl.ioctl(device, termios.TIOCSWINSZ, struct.pack("4H", 24, 80, 0, 0))
    mode = termios.tcgetattr(device)
    command = [os.environ["PROGRAM"], "reports.csv", f"{count}.json", "--speed", "40"]
    child = subprocess.Popen(command, stdin=device, stdout=device, env={**os.environ, "TERM": "xterm"})
    try:
        opening = wait_for(terminal, b"quit")
        os.write(terminal, b"s")
        answering = wait_for(terminal, b"Saved:")
        os.write(terminal, b"q")
        wait_for(terminal, b"\x1b[?1049l")  # It leaves the full screen.
        assert child.wait(60) == 0
    finally:
        child.kill()

    assert termios.tcgetattr(device) == mode, "the terminal wasn't put back"
    with open(f"{count}.json") as file:
        saved = json.load(file)
    assert len(saved["journeys"]) == count - 1
    check_rules(saved)
    check_edits(command, saved)
    print(f"{count} reports: {opening:.2f} s to open, {answering:.2f} s to answer")


review(60)
review(1000)
