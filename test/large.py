#!/usr/bin/env python3
"""Runs the built program, $PROGRAM, on full-size studies, with its real vector instructions."""
import hashlib
import json
import math
import os
import pathlib
import subprocess
import sys

PROJECT = pathlib.Path(__file__).parent.parent
EXAMPLE = PROJECT / "examples" / "study.json"

sys.dont_write_bytecode = True
sys.path.append(str(PROJECT / "bench"))
from lab_study import lab_study


def study_with(setting_count):
    """Returns the example with log-normal powders in 100 size classes, as a laser sizer gives."""
    study = json.loads(EXAMPLE.read_text())
    diameters = [0.5 * 1.08**i for i in range(100)]
    study["settings"] = []
    for i in range(setting_count):
        median = 10 * 10 ** (i / (setting_count - 1))
        weights = [math.exp(-((math.log(d / median) / 0.55) ** 2) / 2) for d in diameters]
        percents = [100 * weight / sum(weights) for weight in weights]
        study["settings"].append(
            {"name": f"mill{i}", "diameters_um": diameters, "mass_percent": percents}
        )
    return study


def sweep(study, *options):
    command = [os.environ["PROGRAM"], "sweep", "-", *options]
    return subprocess.check_output(command, input=json.dumps(study), text=True)


# The lanes and the plain version pass the same blends, out of 176,851.
passed = sweep(study_with(4), "--csv")
assert 1000 < passed.count("\n") < 100_000
assert passed == sweep(study_with(4), "--csv", "--plain")

# So they do with the finer stages of a study that replaces its liquid several times over.
rinsed = study_with(4) | {"dose_mg": 1500, "sample_ml": 800}
rinsed["timetable"] = [
    {"minute": 0.002 * 3**i, "low": 0, "reference": 0, "high": 6 + 6 * i} for i in range(10)
]
passed = sweep(rinsed, "--csv", "--step", "2")
assert 1000 < passed.count("\n") < 20_000
assert passed == sweep(rinsed, "--csv", "--step", "2", "--plain")

# They rank alike when tens of thousands of blends have the same gap, since all of them dissolve.
tied = study_with(4)
for sampling in tied["timetable"]:
    sampling.update(low=0, high=100)
tied["timetable"].append({"minute": 100_000, "low": 0, "reference": 85, "high": 100})
for top in ("10", "20000"):
    report = sweep(tied, "--top", top)
    assert report.count(" 15.00\n") == int(top)
    assert report == sweep(tied, "--top", top, "--plain")

# With open bands no batch stops early, and every blend has to be counted.
wide_open = study_with(5)
for sampling in wide_open["timetable"]:
    sampling.update(low=0, high=100)
assert "Inside every band: 4,598,126\n" in sweep(wide_open)

# A reader that goes away in the middle of an export stops every core.
command = [os.environ["PROGRAM"], "sweep", "-", "--csv"]
with subprocess.Popen(command, stdin=subprocess.PIPE, stdout=subprocess.PIPE, text=True) as export:
    export.stdin.write(json.dumps(wide_open))
    export.stdin.close()
    export.stdout.read(1_000_000)
    export.stdout.close()
    assert export.wait() == 141


def digest(text):
    return hashlib.sha256(text.encode()).hexdigest()[:16]


# These are what a sweep printed when it simulated every blend in full.
report = sweep(lab_study(os.environ["PROGRAM"], 6))
assert "Inside every band: 23,027,906\n" in report and digest(report) == "605c74718b2b7858"
rows = sweep(lab_study(os.environ["PROGRAM"], 5), "--csv")
assert rows.count("\n") == 924_377 and digest(rows) == "b22b471ad73c0623"

# --f2 only adds a column. The digest is of what --f2 --plain printed.
with_f2 = sweep(lab_study(os.environ["PROGRAM"], 5), "--csv", "--f2")
assert [row.rpartition(",")[0] for row in with_f2.splitlines()] == rows.splitlines()
assert digest(with_f2) == "35388e5b596fdf89"
ranked = sweep(lab_study(os.environ["PROGRAM"], 6), "--f2").splitlines()
assert ranked[:-11] + [row.rsplit(maxsplit=1)[0] for row in ranked[-11:]] == report.splitlines()


def with_fields(study, field, values):
    settings = [setting | {field: value} for setting, value in zip(study["settings"], values)]
    return study | {"settings": settings}


# Limits take out just the rows that break them.
least, most = [0, 12, 3, 0, 7], [35, 100, 60, 41, 100]
limited = with_fields(lab_study(os.environ["PROGRAM"], 5), "min_share", least)
limited = with_fields(limited, "max_share", most) | {"max_settings": 4}


def is_allowed(row):
    shares = [int(cell) for cell in row.split(",")[:5]]
    return 0 in shares and all(s == 0 or a <= s <= b for s, a, b in zip(shares, least, most))


allowed = [row for row in rows.splitlines()[1:] if is_allowed(row)]
assert len(allowed) > 10_000 and sweep(limited, "--csv").splitlines()[1:] == allowed
assert f"Inside every band: {len(allowed):,}\n" in sweep(limited)

# A sweep that met the 473 trillion blends outside these limits would never end.
twelve = lab_study(os.environ["PROGRAM"], 12) | {"max_settings": 3}
report = sweep(twelve)
allowed_count = sum(math.comb(12, used) * math.comb(99, used - 1) for used in (1, 2, 3))
assert f"Within the limits: {allowed_count:,}\n" in report and report == sweep(twelve, "--plain")

# This is what --tradeoff --plain printed, in some minutes.
costs = [92.5, 61.33, 41.25, 27, 18.07, 12.4]
priced = with_fields(lab_study(os.environ["PROGRAM"], 6), "cost_per_kg", costs)
assert digest(sweep(priced, "--tradeoff")) == "186d60ef25fd048e"
