#!/usr/bin/env python3
"""Times the built program, $PROGRAM, on a probe's long timetables. Each study is swept again with
enough unused settings to do without a screen, which has to give the same answer, and mustn't be
much quicker. Times are the processor's, so that other work on the machine matters little. To try
more studies than the gate does, pass the first seed and how many."""
import pathlib
import random
import re
import resource
import subprocess
import sys

from lab import probe_study
from program import run, start

# A study with this many settings never gets a screen.
PLANS = (pathlib.Path(__file__).parent.parent / "src" / "plans.stet").read_text()
UNSCREENED_SETTINGS = int(re.search(r"const most_screened_settings = (\d+)", PLANS)[1]) + 1


def seconds_used():
    usage = resource.getrusage(resource.RUSAGE_CHILDREN)
    return usage.ru_utime + usage.ru_stime


def timed_sweep(study, options):
    """Returns the seconds, and the output from its counts on, split into cells."""
    before = seconds_used()
    _, output = run(study, "sweep", *options)
    lines = output.rpartition("Inside every band")[2].splitlines()
    return seconds_used() - before, [line.replace(",", " ").split() for line in lines]


def compare(study, *options, most_times=2.5):
    settings = study["settings"]
    unused = [
        settings[-1] | {"name": f"unused{i}", "min_share": 0, "max_share": 0}
        for i in range(UNSCREENED_SETTINGS - len(settings))
    ]
    seconds, rows = timed_sweep(study, options)
    bare_seconds, bare_rows = timed_sweep(study | {"settings": settings + unused}, options)
    case = f"{len(settings)} settings, {len(study['timetable'])} readings, {options}"
    first = len(settings) + ("--csv" not in options)
    assert rows == [row[:first] + row[first + len(unused) :] for row in bare_rows], case
    limit = most_times * bare_seconds + 0.3
    assert seconds < limit, f"{case}: {seconds:.1f} s, against {bare_seconds:.1f} s"


compare(probe_study(24, 2880) | {"max_settings": 3}, "--step", 4)
compare(probe_study(20, 2880) | {"max_settings": 3}, "--step", 4)

# Where a screen does pay, it has to stay: on a grid with no gaps, and where few blends come close.
compare(probe_study(5, 200), most_times=0.3)
hopeless = probe_study(24, 360) | {"max_settings": 4}
hopeless["timetable"][-1].update(low=1, reference=2, high=3)
compare(hopeless, "--step", 10, most_times=0.5)


def limit_somehow(study, rng):
    kind = rng.choice(["none", "max_settings", "max_settings", "min_share", "max_share"])
    if kind == "max_settings":
        study[kind] = rng.randint(2, 5)
    for setting in study["settings"]:
        setting["cost_per_kg"] = rng.randint(10, 100)
        if kind == "min_share":
            setting[kind] = rng.randint(15, 35)
        if kind == "max_share":
            setting[kind] = rng.choice([0, 20, 20, 50])


def finest_step(study, most_blends):
    """A report gives its size before it starts, so this needn't wait for any sweep."""
    brief = {"max_settings": 100} | study | {"timetable": study["timetable"][:1]}
    for step in (1, 2, 4, 5, 10, 20, 25):
        with start(brief, "sweep", "--step", step, stderr=subprocess.DEVNULL) as sweep:
            line = next((line for line in sweep.stdout if line.startswith(b"Within")), None)
            sweep.kill()
        if line and int(line.split()[-1].replace(b",", b"")) <= most_blends:
            return step
    return 50


first, count = map(int, sys.argv[1:] or [0, 12])
for seed in range(first, first + count):
    rng = random.Random(seed)
    study = probe_study(rng.randint(6, 24), rng.choice([200, 500, 1200]))
    limit_somehow(study, rng)
    options = rng.choice([[], ["--top", 100], ["--tradeoff"], ["--csv"]])
    step = finest_step(study, 100_000 if "--csv" in options else 1_200_000)
    compare(study, "--step", step, *options)
