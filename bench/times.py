"""Prints README.md's table of times: python3 bench/times.py PROGRAM

Each time is the median of several runs, with the output thrown away. It takes a few minutes.
"""
import os
import pathlib
import statistics
import subprocess
import sys
import time

sys.path.append(str(pathlib.Path(__file__).parent.parent / "test"))
from lab import lab_study, open_timetable, priced_study, probe_study, with_fields, with_open_bands
from program import start


def seconds(study, options):
    runs = []
    while len(runs) < 3 or sum(runs) < 2:
        with start(study, "sweep", *options.split(), stdout=subprocess.DEVNULL) as sweep:
            before = time.perf_counter()
        runs.append(time.perf_counter() - before)
        assert sweep.returncode in (0, 1), sweep.args
    return statistics.median(runs)


os.environ["PROGRAM"] = sys.argv[1]
five, six = lab_study(5), lab_study(6)
twelve = lab_study(12) | {"max_settings": 3}
all_pass = with_open_bands(priced_study())
probe = probe_study(24, 2880) | {"max_settings": 3}
OUTPUTS = ["", "--plain", "--csv", "--csv --f2", "--top 1000000"]
CASES = [
    ("5 settings, 4.6 million blends", five, OUTPUTS),
    ("6 settings, 97 million blends", six, [""]),
    ("7 settings, 1.7 billion blends", lab_study(7), [""]),
    ("6 settings, each with a `min_share` of 2", with_fields(six, "min_share", [2] * 6), [""]),
    ("12 settings, with a `max_settings` of 3", twelve, ["", "--plain"]),
    ("6 settings with costs", priced_study(), ["--tradeoff"]),
    ("6 settings with costs, and every blend passes", all_pass, ["--tradeoff"]),
    ("6 settings, and the liquid saturates at once", six | {"dose_mg": 3000}, [""]),
    ("6 settings, and every blend ties", six | {"timetable": open_timetable([100_000])}, [""]),
    ("24 settings, 3 at a time, 2,880 readings", probe, ["--step 4", "--step 4 --plain"]),
]

print("| Study | Options | Time |\n|-|-|-:|")
for name, study, choices in CASES:
    for options in choices:
        taken = float(f"{seconds(study, options):.2g}")
        shown = f"{1000 * taken:g} ms" if taken < 1 else f"{taken:g} s"
        print(f"| {name} | {options and f'`{options}`'} | {shown} |", flush=True)
