#!/usr/bin/env python3
"""Types into the built program on a pseudo-terminal, with a small and a very large set of reports."""
import fcntl
import json
import os
import pty
import random
import select
import struct
import subprocess
import termios
import time


def write_reports(count):
    rng = random.Random(count)
    with open("reports.csv", "w") as file:
        print("id,time,latitude,longitude,markings", file=file)
        for number in range(count):
            when = f"2026-10-{rng.randint(10, 20)} {rng.randint(7, 17):02}:{rng.randrange(60):02}"
            markings = ";".join(f"{part}={rng.choice('ab????')}" for part in ("age", "sex", "ring"))
            print(f"r{number},{when},{52 + rng.random()},{rng.random()},{markings}", file=file)


def wait_for(terminal, text):
    started, output = time.monotonic(), b""
    while text not in output:
        assert select.select([terminal], [], [], 60)[0], f"it didn't show {text}, but {output}"
        output += os.read(terminal, 65536)
    return time.monotonic() - started


def review(count):
    write_reports(count)
    terminal, device = pty.openpty()
    fcntl.ioctl(device, termios.TIOCSWINSZ, struct.pack("4H", 24, 80, 0, 0))
    mode = termios.tcgetattr(device)
    command = [os.environ["PROGRAM"], "reports.csv", f"{count}.json", "--speed", "40"]
    child = subprocess.Popen(command, stdin=device, stdout=device, env={**os.environ, "TERM": "xterm"})
    try:
        opening = wait_for(terminal, b"quit")
        os.write(terminal, b"s")
        answering = wait_for(terminal, b"Saved:")
        os.write(terminal, b"q")
        wait_for(terminal, b"\x1b[?1049l")  # It leaves the full screen.
        assert child.wait(60) == 0
    finally:
        child.kill()

    assert termios.tcgetattr(device) == mode, "the terminal wasn't put back"
    with open(f"{count}.json") as file:
        journeys = json.load(file)["journeys"]
    assert len(journeys) == count - 1
    assert sorted(sum(journeys, [])) == sorted(f"r{number}" for number in range(count))
    print(f"{count} reports: {opening:.2f} s to open, {answering:.2f} s to answer")


review(60)
review(1000)
