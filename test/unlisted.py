#!/usr/bin/env python3
"""Asks the built program to forget an answer, when it can't write the list to standard error."""
import json
import os
import subprocess
from pathlib import Path

review = Path("unlisted.json")


def run(second_row, options, stderr=subprocess.DEVNULL):
    """With no terminal, the program opens the review and then exits."""
    rows = ["id,time,latitude,longitude,markings", "a,2026-10-17 08:00,52,1,", second_row]
    Path("unlisted.csv").write_text("\n".join(rows))
    command = [os.environ["PROGRAM"], *options, "unlisted.csv", review]
    subprocess.run(command, stdin=subprocess.DEVNULL, stderr=stderr, start_new_session=True, timeout=60)
    return json.loads(review.read_text())


for changed_row, options in [
    ("b,2026-10-17 09:30,52,1,", ["--edited", "forget"]),
    ("renamed,2026-10-17 09:00,52,1,", ["--drop-stale"]),
]:
    saved = run("b,2026-10-17 09:00,52,1,", ["--speed", "40"])
    saved["answers"] = [{"a": "a", "b": "b", "verdict": "same"}]
    review.write_text(json.dumps(saved))

    with open(os.devnull) as read_only:
        assert run(changed_row, options, read_only) == saved, f"{options} forgot an unlisted answer"
    assert run(changed_row, options)["answers"] == []
