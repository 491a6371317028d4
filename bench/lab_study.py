"""Prints a lab's full-size study, for timing: python3 bench/lab_study.py PROGRAM SETTINGS

The powders are log-normal, with medians from 10 to 120 micrometers. The bands are 5 points either
side of an even blend's curve, which PROGRAM works out.
"""
import json
import math
import subprocess
import sys


def lab_study(program, setting_count):
    diameters = [0.5 * 1.08**i for i in range(100)]
    settings = []
    for i in range(setting_count):
        median = 10 * 12 ** (i / (setting_count - 1))
        weights = [math.exp(-((math.log(d / median) / 0.55) ** 2) / 2) for d in diameters]
        percents = [100 * weight / sum(weights) for weight in weights]
        settings.append({"name": f"mill{i}", "diameters_um": diameters, "mass_percent": percents})

    study = {
        "dose_mg": 200,
        "solubility_mg_per_ml": 0.35,
        "vessel_ml": 900,
        "sample_ml": 5,
        "settings": settings,
        "timetable": [
            {"minute": minute, "low": 0, "reference": 50, "high": 100}
            for minute in (5, 10, 15, 20, 30, 45, 60, 90)
        ],
    }

    shares = [str((100 + i) // setting_count) for i in reversed(range(setting_count))]
    command = [program, "curve", "-", *shares]
    ledger = subprocess.check_output(command, input=json.dumps(study), text=True)
    for sampling, row in zip(study["timetable"], ledger.splitlines()[1:]):
        released = float(row.split()[4])
        sampling.update(low=round(released - 5, 2), reference=released, high=round(released + 5, 2))
    return study


if __name__ == "__main__":
    print(json.dumps(lab_study(sys.argv[1], int(sys.argv[2]))))
