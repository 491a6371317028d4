#!/usr/bin/env python3
"""Runs the built program, $PROGRAM, on full-size studies, with its real vector instructions."""
import functools
import hashlib
import json
import math
import pathlib

from lab import lab_study, powders, priced_study, with_fields, with_open_bands
from program import start, sweep

EXAMPLE = pathlib.Path(__file__).parent.parent / "examples" / "study.json"


def example_with(setting_count):
    return json.loads(EXAMPLE.read_text()) | {"settings": powders(setting_count, spread=10)}


def digest(text):
    return hashlib.sha256(text.encode()).hexdigest()[:16]


@functools.cache
def lab_output(setting_count, *options):
    return sweep(lab_study(setting_count), *options)


def check_csv_matches_plain():
    rows = sweep(example_with(4), "--csv")
    assert 1000 < rows.count("\n") < 100_000
    assert rows == sweep(example_with(4), "--csv", "--plain")


def check_csv_matches_plain_with_finer_stages():
    """A study gets those if it replaces its liquid several times over."""
    study = example_with(4) | {"dose_mg": 1500, "sample_ml": 800}
    study["timetable"] = [
        {"minute": 0.002 * 3**i, "low": 0, "reference": 0, "high": 6 + 6 * i} for i in range(10)
    ]
    rows = sweep(study, "--csv", "--step", 2)
    assert 1000 < rows.count("\n") < 20_000
    assert rows == sweep(study, "--csv", "--step", 2, "--plain")


def check_tied_gaps_rank_as_in_plain():
    """Tens of thousands of blends have the same gap, since all of them dissolve."""
    study = with_open_bands(example_with(4))
    study["timetable"].append({"minute": 100_000, "low": 0, "reference": 85, "high": 100})
    for top in (10, 20_000):
        report = sweep(study, "--top", top)
        assert report.count(" 15.00\n") == top
        assert report == sweep(study, "--top", top, "--plain")


def check_open_bands_count_every_blend():
    assert "Inside every band: 4,598,126\n" in sweep(with_open_bands(example_with(5)))


def check_a_lost_reader_stops_every_core():
    with start(with_open_bands(example_with(5)), "sweep", "--csv") as export:
        export.stdout.read(1_000_000)
    assert export.returncode == 141


def check_outputs_match_a_full_simulation():
    """The digests are of what a sweep printed when it simulated every blend in full."""
    report, rows = lab_output(6), lab_output(5, "--csv")
    assert "Inside every band: 23,027,906\n" in report and digest(report) == "605c74718b2b7858"
    assert rows.count("\n") == 924_377 and digest(rows) == "b22b471ad73c0623"


def check_f2_only_adds_a_column_to_the_csv():
    """The digest is of what --f2 --plain printed."""
    rows = sweep(lab_study(5), "--csv", "--f2")
    without_f2 = [row.rpartition(",")[0] for row in rows.splitlines()]
    assert without_f2 == lab_output(5, "--csv").splitlines()
    assert digest(rows) == "35388e5b596fdf89"


def check_f2_only_adds_a_column_to_the_report():
    lines = sweep(lab_study(6), "--f2").splitlines()
    introduction, ranked = lines[:-11], lines[-11:]
    without_f2 = introduction + [row.rsplit(maxsplit=1)[0] for row in ranked]
    assert without_f2 == lab_output(6).splitlines()


def check_limits_take_out_just_the_rows_that_break_them():
    least, most = [0, 12, 3, 0, 7], [35, 100, 60, 41, 100]
    study = with_fields(with_fields(lab_study(5), "min_share", least), "max_share", most)
    study["max_settings"] = 4

    def is_allowed(row):
        shares = [int(cell) for cell in row.split(",")[:5]]
        return 0 in shares and all(s == 0 or a <= s <= b for s, a, b in zip(shares, least, most))

    allowed = [row for row in lab_output(5, "--csv").splitlines()[1:] if is_allowed(row)]
    assert len(allowed) > 10_000 and sweep(study, "--csv").splitlines()[1:] == allowed
    assert f"Inside every band: {len(allowed):,}\n" in sweep(study)


def check_blends_outside_the_limits_take_no_time():
    """A sweep that met all 473 trillion of them would never end."""
    study = lab_study(12) | {"max_settings": 3}
    report = sweep(study)
    allowed_count = sum(math.comb(12, used) * math.comb(99, used - 1) for used in (1, 2, 3))
    assert f"Within the limits: {allowed_count:,}\n" in report
    assert report == sweep(study, "--plain")


def check_tradeoff_matches_plain():
    """The digest is of what --tradeoff --plain printed, in some minutes."""
    assert digest(sweep(priced_study(), "--tradeoff")) == "186d60ef25fd048e"


for name, check in list(globals().items()):
    if name.startswith("check_"):
        check()
