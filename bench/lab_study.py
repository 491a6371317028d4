"""Prints a lab's full-size study, for timing: python3 bench/lab_study.py PROGRAM SETTINGS

The powders are log-normal, with medians from 10 to 120 micrometers. The bands are 5 points either
side of an even blend's curve, which PROGRAM works out.
"""
import json
import os
import pathlib
import sys

sys.path.append(str(pathlib.Path(__file__).parent.parent / "test"))
from lab import lab_study

os.environ["PROGRAM"] = sys.argv[1]
print(json.dumps(lab_study(int(sys.argv[2]))))
