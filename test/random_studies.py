#!/usr/bin/env python3
"""Compares the built program, $PROGRAM, with its own --plain, on grids that are large enough to be
screened. To try more studies than the gate does, pass the first seed and how many."""
import json
import os
import random
import subprocess
import sys

GRIDS = [(4, 2), (6, 5), (8, 10), (9, 10), (17, 20)]


def run(study, command, *arguments):
    """Returns the exit code and the output."""
    line = [os.environ["PROGRAM"], command, "-", *map(str, arguments)]
    done = subprocess.run(line, input=json.dumps(study), stdout=subprocess.PIPE, text=True)
    assert done.returncode in (0, 1), line
    return done.returncode, done.stdout


def any_study(rng, setting_count):
    def amount(low, high):
        return low * (high / low) ** rng.random()

    settings = []
    for i in range(setting_count):
        median = amount(3, 200)
        weights = [amount(1, 30) for _ in range(rng.choice([1, 3, 12]))]
        diameters = [median * amount(0.3, 3) for _ in weights]
        percents = [weight / sum(weights) * 100 for weight in weights]
        settings.append({"name": f"mill{i}", "diameters_um": diameters, "mass_percent": percents})

    minutes = sorted(amount(0.5, 200) for _ in range(rng.choice([1, 3, 8, 12])))
    solubility = amount(0.02, 2)
    study = {
        "dose_mg": 900 * solubility * amount(0.1, 1.5),
        "solubility_mg_per_ml": solubility,
        "vessel_ml": 900,
        "sample_ml": rng.choice([0, 2, 10, 70]),
        "replace_samples": rng.random() < 0.5,
        "settings": settings,
        "timetable": [{"minute": m, "low": 0, "reference": 0, "high": 100} for m in minutes],
    }

    # The bands are around some blend's curve.
    cuts = [0, *sorted(rng.randint(0, 100) for _ in range(setting_count - 1)), 100]
    _, ledger = run(study, "curve", *(b - a for a, b in zip(cuts, cuts[1:])))
    width = amount(0.5, 20)
    for sampling, row in zip(study["timetable"], ledger.splitlines()[1:]):
        released = float(row.split()[4])
        low, high = max(released - width, 0), min(released + width, 100)
        sampling.update(low=round(low, 2), reference=released, high=round(high, 2))
    return study


first, count = map(int, sys.argv[1:] or [0, 8])
for seed in range(first, first + count):
    rng = random.Random(seed)
    setting_count, step = rng.choice(GRIDS)
    study = any_study(rng, setting_count)
    for options in (["--top", rng.choice([1, 10, 300])], ["--csv"]):
        options += ["--step", step]
        assert run(study, "sweep", *options) == run(study, "sweep", *options, "--plain"), seed
