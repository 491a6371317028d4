#!/usr/bin/env python3
"""Times the built program, $PROGRAM, on a probe's long timetables. Each study is swept again with
enough unused settings to do without a screen, which has to give the same answer, and mustn't be
much quicker. Times are the processor's, so that other work on the machine matters little."""
import json
import os
import pathlib
import resource
import subprocess
import sys

sys.dont_write_bytecode = True
sys.path.append(str(pathlib.Path(__file__).parent.parent / "bench"))
from lab_study import lab_study

PROGRAM = os.environ["PROGRAM"]
UNSCREENED_SETTINGS = 25


def probe_study(setting_count, readings):
    """Returns a lab's study with readings over two hours, and bands around an even blend's curve."""
    study = lab_study(PROGRAM, setting_count) | {"sample_ml": 0}
    study["timetable"] = [
        {"minute": 120 * (i + 1) / readings, "low": 0, "reference": 50, "high": 100}
        for i in range(readings)
    ]
    shares = [str((100 + i) // setting_count) for i in reversed(range(setting_count))]
    command = [PROGRAM, "curve", "-", *shares]
    ledger = subprocess.check_output(command, input=json.dumps(study), text=True)
    for sampling, row in zip(study["timetable"], ledger.splitlines()[1:]):
        released = float(row.split()[4])
        low, high = max(released - 5, 0), min(released + 5, 100)
        sampling.update(low=round(low, 2), reference=released, high=round(high, 2))
    return study


def seconds_used():
    usage = resource.getrusage(resource.RUSAGE_CHILDREN)
    return usage.ru_utime + usage.ru_stime


def timed_sweep(study, options):
    """Returns the seconds, and the output from its counts on, split into cells."""
    command = [PROGRAM, "sweep", "-", *map(str, options)]
    start = seconds_used()
    done = subprocess.run(command, input=json.dumps(study), stdout=subprocess.PIPE, text=True)
    assert done.returncode in (0, 1), command
    lines = done.stdout.rpartition("Inside every band")[2].splitlines()
    return seconds_used() - start, [line.replace(",", " ").split() for line in lines]


def compare(study, *options, most_times=2.5):
    settings = study["settings"]
    unused = [
        settings[-1] | {"name": f"unused{i}", "min_share": 0, "max_share": 0}
        for i in range(UNSCREENED_SETTINGS - len(settings))
    ]
    seconds, rows = timed_sweep(study, options)
    bare_seconds, bare_rows = timed_sweep(study | {"settings": settings + unused}, options)
    case = f"{len(settings)} settings, {len(study['timetable'])} readings, {options}"
    first = len(settings) + ("--csv" not in options)
    assert rows == [row[:first] + row[first + len(unused) :] for row in bare_rows], case
    limit = most_times * bare_seconds + 0.3
    assert seconds < limit, f"{case}: {seconds:.1f} s, against {bare_seconds:.1f} s"


compare(probe_study(24, 2880) | {"max_settings": 3}, "--step", 4)
compare(probe_study(20, 2880) | {"max_settings": 3}, "--step", 4)
