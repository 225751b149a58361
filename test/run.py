#!/usr/bin/env python3
"""Types into the built program on a pseudo-terminal, with small, very large and rough sets of reports."""
import csv
import datetime
import fcntl
import itertools
import json
import math
import os
import pty
import random
import select
import signal
import struct
import subprocess
import termios
import time
from pathlib import Path


def write_reports(count, is_rough):
    rng = random.Random(count)
    with open("reports.csv", "w") as file:
        print("id,time,latitude,longitude,markings,accuracy", file=file)
        for number in range(count):
            day, hour = f"2026-10-{rng.randint(10, 20)}", rng.randint(7, 17)
            when, accuracy = f"{day} {hour:02}:{rng.randrange(60):02}", ""
            if is_rough:
                when = rng.choice([when, f"{when} to {hour + rng.randint(1, 3):02}:00", day])
                accuracy = rng.choice(["", 100, 5000])
            markings = ";".join(f"{part}={rng.choice('ab????')}" for part in ("age", "sex", "ring"))
            print(f"r{number},{when},{52 + rng.random()},{rng.random()},{markings},{accuracy}", file=file)


def span(row):
    written, _, end = row["time"].partition(" to ")
    start = datetime.datetime.fromisoformat(written)
    if end:
        return start, datetime.datetime.fromisoformat(f"{start.date()} {end}")
    return start, start if ":" in written else start + datetime.timedelta(days=1)


def radians(row):
    return [math.radians(round(float(row[name]), 6)) for name in ("latitude", "longitude")]


def is_too_fast(a, b):
    (lat_a, lon_a), (lat_b, lon_b) = radians(a), radians(b)
    east = math.cos(lat_a) * math.cos(lat_b) * math.sin((lon_b - lon_a) / 2) ** 2
    metres = 2 * 6_371_008.8 * math.asin(math.sqrt(math.sin((lat_b - lat_a) / 2) ** 2 + east))
    margins = int(a["accuracy"] or 0) + int(b["accuracy"] or 0)
    longest = max(abs(one - other) for one in span(a) for other in span(b))
    return (math.ceil(metres) - margins) * 3600 > 40_000 * longest.total_seconds()


def cannot_be_one_bird(a, b):
    markings = zip(a["markings"].split(";"), b["markings"].split(";"))
    return is_too_fast(a, b) or any(one != other and "?" not in one + other for one, other in markings)


def check_rules(saved):
    """Checks the saved review against the CSV, with none of the program's own code."""
    with open("reports.csv") as file:
        rows = {row["id"]: row for row in csv.DictReader(file)}

    def pairs(ids):
        return itertools.combinations([rows[name] for name in ids], 2)

    assert sorted(sum(saved["journeys"], [])) == sorted(rows)
    for journey in saved["journeys"]:
        assert all(span(a) <= span(b) and not cannot_be_one_bird(a, b) for a, b in pairs(journey))

    by_travel, overall = saved["lower_bound_by_travel"], saved["lower_bound_overall"]
    assert 1 < by_travel["birds"] == len(by_travel["witnesses"])
    assert by_travel["birds"] <= overall["birds"] == len(overall["witnesses"])
    assert all(is_too_fast(a, b) for a, b in pairs(by_travel["witnesses"]))

    journey_of = {name: journey for journey in saved["journeys"] for name in journey}
    for first, second in itertools.combinations(overall["witnesses"], 2):
        links = itertools.product(journey_of[first], journey_of[second])
        assert any(cannot_be_one_bird(rows[a], rows[b]) for a, b in links)


def wait_for(terminal, text):
    started, output = time.monotonic(), b""
    while text not in output:
        assert select.select([terminal], [], [], 60)[0], f"it didn't show {text}, but {output}"
        output += os.read(terminal, 65536)
    return time.monotonic() - started


def check_edits(command, saved):
    """Gives every report an answer, and then edits them all."""
    ids = [report["id"] for report in saved["reports"]]
    saved["answers"] += [{"a": a, "b": b, "verdict": "unknown"} for a, b in zip(ids, ids[1:])]
    reports, review_file = Path(command[1]), Path(command[2])
    review_file.write_text(json.dumps(saved))
    reports.write_text(reports.read_text().replace("2026-10", "2026-11"))

    def run(*options):
        return subprocess.run([*command, *options], input="", capture_output=True, text=True,
                              start_new_session=True, timeout=60)

    stopped = run()
    assert stopped.returncode == 1 and stopped.stderr.count("the time was") == len(ids)
    assert review_file.read_text() == json.dumps(saved)
    listed = run("--edited", "forget").stderr
    assert all("  {a} and {b} ({verdict})\n".format(**answer) in listed for answer in saved["answers"])
    assert json.loads(review_file.read_text())["answers"] == []


def type_keys(command, steps, stop_signal=None):
    """Waits for each step's text after typing its key, and then quits or sends the signal.

    Returns the seconds to open, and for each step.
    """
    terminal, device = pty.openpty()
    fcntl.ioctl(device, termios.TIOCSWINSZ, struct.pack("4H", 24, 80, 0, 0))
    mode = termios.tcgetattr(device)
    child = subprocess.Popen(command, stdin=device, stdout=device, env={**os.environ, "TERM": "xterm"})
    try:
        times = [wait_for(terminal, b"quit")]
        for key, text in steps:
            os.write(terminal, key)
            times.append(wait_for(terminal, text))
        if stop_signal:
            child.send_signal(stop_signal)
        else:
            os.write(terminal, b"q")
        wait_for(terminal, b"\x1b[?1049l")  # It leaves the full screen.
        assert child.wait(60) == (-stop_signal if stop_signal else 0)
    finally:
        child.kill()

    assert termios.tcgetattr(device) == mode, "the terminal wasn't put back"
    return times


def review(count, is_rough=False):
    write_reports(count, is_rough)
    name = f"{count} rough" if is_rough else f"{count}"
    command = [os.environ["PROGRAM"], "reports.csv", f"{name}.json", "--speed", "40"]
    opening, answering = type_keys(command, [(b"s", b"Saved:")])
    with open(f"{name}.json") as file:
        saved = json.load(file)
    assert len(saved["journeys"]) == count - 1
    check_rules(saved)
    check_edits(command, saved)
    print(f"{name} reports: {opening:.2f} s to open, {answering:.2f} s to answer")


def join_stays(name, markings, birds):
    """Presses p, x, v and z on reports that are a minute apart at one site, so that every link is a stay."""
    with open("reports.csv", "w") as file:
        print("id,time,latitude,longitude,markings,accuracy", file=file)
        for minute, marking in enumerate(markings):
            when = f"2026-10-17 {minute // 60:02}:{minute % 60:02}"
            print(f"r{minute},{when},{52 + minute / 1e6},1,{marking},100", file=file)

    review_file = Path(f"{name}.json")
    command = [os.environ["PROGRAM"], "reports.csv", review_file, "--speed", "40"]
    type_keys(command, [])
    opened = review_file.read_bytes()
    _, joining, undoing = type_keys(command, [(b"p", b"Saved:"), (b"z", b"With")])
    assert review_file.read_bytes() == opened

    # Only the cells that change are drawn, so each step waits for a word that's sure to be new.
    changes = [(b"p", b"Saved:"), (b"3\x1b[Fx", b"With"), (b"v50\r", b"Save")]
    undos = [(b"z", b"Rest"), (b"z", b"r0"), (b"z", b"With")]
    undoing = max(undoing, *type_keys(command, changes + undos)[-len(undos):])
    assert review_file.read_bytes() == opened

    type_keys(command, [(b"p", b"Saved:")])
    saved = json.loads(review_file.read_text())
    assert len(saved["journeys"]) == birds and len(saved["answers"]) == len(markings) - birds
    print(f"{len(markings)} reports of {name}: {joining:.2f} s to join, {undoing:.2f} s to undo")
    assert max(joining, undoing) < 3, "it should take a second or so, even on a busy machine"


def terminate():
    """SIGTERM has to put the terminal back, end the program by that signal, and leave the answer saved."""
    write_reports(12, is_rough=False)
    command = [os.environ["PROGRAM"], "reports.csv", "terminated.json", "--speed", "40"]
    type_keys(command, [(b"s", b"Saved:")], signal.SIGTERM)
    [answer] = json.loads(Path("terminated.json").read_text())["answers"]
    assert answer["verdict"] == "same"


terminate()
review(60)
review(1000)
review(500, is_rough=True)
join_stays("one bird", [""] * 500, birds=1)
join_stays("two birds", ["age=adult"] + [""] * 249 + ["age=juvenile"] + [""] * 249, birds=2)
join_stays("a ringed flock", [marking for ring in range(250) for marking in (f"ring={ring}", "")], birds=250)
