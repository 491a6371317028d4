"""Builds full-size studies, for the scripts here and in bench/."""
import math

from program import run


def powders(count, spread):
    """Returns log-normal powders in 100 size classes, as a laser sizer gives. Their medians go from
    10 micrometers to `spread` times that."""
    diameters = [0.5 * 1.08**i for i in range(100)]
    settings = []
    for i in range(count):
        median = 10 * spread ** (i / (count - 1))
        weights = [math.exp(-((math.log(d / median) / 0.55) ** 2) / 2) for d in diameters]
        percents = [100 * weight / sum(weights) for weight in weights]
        settings.append({"name": f"mill{i}", "diameters_um": diameters, "mass_percent": percents})
    return settings


def open_timetable(minutes):
    return [{"minute": minute, "low": 0, "reference": 50, "high": 100} for minute in minutes]


def evenly_spaced(readings, last_minute):
    return [last_minute * (i + 1) / readings for i in range(readings)]


def with_open_bands(study):
    timetable = [sampling | {"low": 0, "high": 100} for sampling in study["timetable"]]
    return study | {"timetable": timetable}


def with_bands_around(study, shares, width):
    """Makes a blend's curve the reference, with bands that are `width` points either side of it."""
    _, ledger = run(study, "curve", *shares)
    timetable = []
    for sampling, row in zip(study["timetable"], ledger.splitlines()[1:]):
        released = float(row.split()[4])
        low, high = round(max(released - width, 0), 2), round(min(released + width, 100), 2)
        timetable.append(sampling | {"low": low, "reference": released, "high": high})
    return study | {"timetable": timetable}


def with_fields(study, field, values):
    settings = [setting | {field: value} for setting, value in zip(study["settings"], values)]
    return study | {"settings": settings}


def lab_study(setting_count, minutes=(5, 10, 15, 20, 30, 45, 60, 90), sample_ml=5):
    """Returns a study whose bands are 5 points either side of an even blend's curve."""
    study = {
        "dose_mg": 200,
        "solubility_mg_per_ml": 0.35,
        "vessel_ml": 900,
        "sample_ml": sample_ml,
        "settings": powders(setting_count, spread=12),
        "timetable": open_timetable(minutes),
    }
    even_shares = [(100 + i) // setting_count for i in reversed(range(setting_count))]
    return with_bands_around(study, even_shares, 5)


def probe_study(setting_count, readings):
    """Returns such a study with a probe's readings over two hours."""
    return lab_study(setting_count, evenly_spaced(readings, 120), sample_ml=0)


def priced_study():
    """Returns the lab's study of six settings, with costs."""
    return with_fields(lab_study(6), "cost_per_kg", [92.5, 61.33, 41.25, 27, 18.07, 12.4])
