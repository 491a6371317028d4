#!/usr/bin/env python3
"""Measures the memory that the built program, $PROGRAM, takes to print a very long ranked list."""
import hashlib
import os
import sys

from lab import evenly_spaced, lab_study, open_timetable
from program import start


def measure(study, *options):
    """Returns a report's digest, and the megabytes of its text and of the program's memory."""
    digest, size = hashlib.sha256(), 0
    with start(study, "sweep", *options) as sweep:
        while piece := sweep.stdout.read(1 << 20):
            digest.update(piece)
            size += len(piece)
        _, status, usage = os.wait4(sweep.pid, 0)
    assert status == 0, sweep.args
    unit = 1 if sys.platform == "darwin" else 1024
    return digest.hexdigest()[:16], size / 1e6, usage.ru_maxrss * unit / 1e6


# The digest is of what the program printed when it laid out the whole table at once.
digest, _, memory = measure(lab_study(5), "--top", 1_000_000)
assert digest == "02ef448784d4fced" and memory < 400, f"{digest}, in {memory:.0f} MB"


def expect_memory_to_follow_text(study, *options):
    _, text, memory = measure(study, *options)
    case = f"{len(study['settings'])} settings, {len(study['timetable'])} readings, {options}"
    assert text > 20, case
    assert memory < 100 + 2 * text, f"{case}: {memory:.0f} MB for {text:.0f} MB of text"


# That holds however many blends pass without being listed, and however wide the list is.
expect_memory_to_follow_text(lab_study(6), "--top", 400_000)
for setting_count, step, readings, options in [
    (5, 2, 8, ["--plain"]),
    (12, 10, 8, ["--f2"]),
    (4, 1, 300, []),
]:
    study = lab_study(setting_count) | {"timetable": open_timetable(evenly_spaced(readings, 90))}
    top = 4_000_000 // (setting_count + readings)
    expect_memory_to_follow_text(study, "--step", step, "--top", top, *options)
