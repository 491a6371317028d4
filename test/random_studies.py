#!/usr/bin/env python3
"""Compares the built program, $PROGRAM, with its own --plain, on grids that are large enough to be
screened. Each study is also swept in finer steps, which --plain would take too long over, for the
program's own checks of its limits. To try more studies than the gate does, pass the first seed and
how many."""
import math
import random
import sys

from lab import open_timetable, with_bands_around
from program import run

# The settings, and the step for each of the two sweeps.
GRIDS = [(4, 2, 1), (5, 4, 1), (6, 5, 4), (8, 10, 5), (9, 10, 10), (17, 20, 20)]


def between(rng, low, high):
    return low * (high / low) ** rng.random()


def set_minutes(study, minutes):
    study["timetable"] = open_timetable(sorted(set(minutes)))


# Each of these strains a different part of the limits in envelopes.stet and sketches.stet.


def nearly_saturate(study, rng):
    study["dose_mg"] = study["vessel_ml"] * study["solubility_mg_per_ml"] * rng.uniform(0.7, 0.92)


def overload(study, rng):
    study["dose_mg"] *= between(rng, 2, 20)
    set_minutes(study, [sampling["minute"] / 100 for sampling in study["timetable"]])


def take_large_samples(study, rng):
    most = study["vessel_ml"] / (1 if study["replace_samples"] else len(study["timetable"]))
    study["sample_ml"] = most * rng.uniform(0.3, 0.999)


def sample_often(study, rng):
    spacing = between(rng, 0.01, 3)
    set_minutes(study, [spacing * (i + 1) for i in range(rng.randint(13, 60))])


def sample_in_pairs(study, rng):
    minutes = [sampling["minute"] for sampling in study["timetable"]]
    set_minutes(study, minutes + [minute * (1 + between(rng, 1e-9, 1e-2)) for minute in minutes])


def mill_alike(study, rng):
    spread, first = between(rng, 1e-4, 0.3), dict(study["settings"][0])
    for setting in study["settings"]:
        scale = 1 + spread * rng.random()
        setting["diameters_um"] = [scale * diameter for diameter in first["diameters_um"]]
        setting["mass_percent"] = first["mass_percent"]


def mill_far_apart(study, rng):
    for setting in study["settings"]:
        setting["diameters_um"] = [between(rng, 0.01, 1e4) for _ in setting["diameters_um"]]


STRAINS = [
    nearly_saturate,
    overload,
    sample_often,
    sample_in_pairs,
    mill_alike,
    mill_far_apart,
    take_large_samples,
]


def any_study(rng, setting_count):
    def amount(low, high):
        return between(rng, low, high)

    settings = []
    for i in range(setting_count):
        median = amount(3, 200)
        weights = [amount(1, 30) for _ in range(rng.choice([1, 3, 12]))]
        diameters = [median * amount(0.3, 3) for _ in weights]
        percents = [weight / sum(weights) * 100 for weight in weights]
        settings.append({"name": f"mill{i}", "diameters_um": diameters, "mass_percent": percents})

    minutes = sorted(amount(0.5, 200) for _ in range(rng.choice([1, 3, 8, 12])))
    solubility = amount(0.02, 2)
    study = {
        "dose_mg": 900 * solubility * amount(0.1, 1.5),
        "solubility_mg_per_ml": solubility,
        "vessel_ml": 900,
        "sample_ml": rng.choice([0, 2, 10, 70]),
        "replace_samples": rng.random() < 0.5,
        "settings": settings,
    }
    set_minutes(study, minutes)
    for strain in STRAINS:
        if rng.random() < 0.25:
            strain(study, rng)
    if study["sample_ml"] * len(study["timetable"]) >= study["vessel_ml"]:
        study["replace_samples"] = True

    # The bands are around some blend's curve.
    cuts = [0, *sorted(rng.randint(0, 100) for _ in range(setting_count - 1)), 100]
    width = amount(0.5, 20) if rng.random() < 0.7 else amount(0.01, 0.5)
    return with_bands_around(study, [b - a for a, b in zip(cuts, cuts[1:])], width)


def add_limits(study, rng):
    settings = study["settings"]
    if rng.random() < 0.6:
        study["max_settings"] = rng.randint(3, len(settings))
    for setting in rng.sample(settings, rng.randint(0, 3)):
        setting["min_share"] = rng.randint(0, 25)
    for setting in rng.sample(settings, rng.randint(0, 3)):
        setting["max_share"] = rng.randint(setting.get("min_share", 0), 100)


def add_costs(study, rng):
    most = rng.choice([2, 10_000, 100_000_000])
    for setting in study["settings"]:
        setting["cost_per_kg"] = rng.randint(0, most) / 100


def compare(study, step, choices, seed):
    for options in choices:
        options = [*options, "--step", step]
        assert run(study, "sweep", *options) == run(study, "sweep", *options, "--plain"), seed


def counted_references(study):
    references = []
    for sampling in study["timetable"]:
        references.append(sampling["reference"])
        if sampling["reference"] >= 85:
            break
    return references


def check_f2(study, step, seed):
    """Works out each row's f2 as a spreadsheet would, allowing for the curve's rounding."""
    references = counted_references(study)

    def f2(distances):
        mean = sum(distance**2 for distance in distances) / len(distances)
        return max(100 - 25 * math.log10(1 + mean), 0)

    for row in run(study, "sweep", "--csv", "--f2", "--step", step)[1].splitlines()[1:]:
        *figures, _gap, printed, _cost = map(float, row.split(",")[len(study["settings"]) :])
        distances = [abs(released - reference) for released, reference in zip(figures, references)]
        least = f2([distance + 0.005 for distance in distances])
        most = f2([max(distance - 0.005, 0) for distance in distances])
        assert least - 0.05 <= printed <= most + 0.05, (seed, row)


first, count = map(int, sys.argv[1:] or [0, 30])
for seed in range(first, first + count):
    rng = random.Random(seed)
    setting_count, step, fine_step = rng.choice(GRIDS)
    study = any_study(rng, setting_count)
    choices = [["--top", rng.choice([1, 10, 300])], ["--csv"]]
    compare(study, step, choices, seed)
    run(study, "sweep", "--top", 1000, "--step", fine_step)

    # With limits and costs on every study, the gate's run would take over a minute.
    if seed % 4 != 0 and not sys.argv[1:]:
        continue

    add_costs(study, rng)
    compare(study, step, [["--tradeoff"]], seed)
    if len(counted_references(study)) >= 3:
        compare(study, step, [["--csv", "--f2"]], seed)
        check_f2(study, step, seed)

    add_limits(study, rng)
    compare(study, step, [*choices, ["--tradeoff"]], seed)
    run(study, "sweep", "--top", 1000, "--step", fine_step)
