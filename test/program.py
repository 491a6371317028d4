"""Runs the built program, $PROGRAM, on a study, which goes to its standard input."""
import json
import os
import subprocess


def start(study, command, *arguments, stdout=subprocess.PIPE, stderr=None):
    """Returns the running process, for a check that has to watch it."""
    line = [os.environ["PROGRAM"], command, "-", *map(str, arguments)]
    process = subprocess.Popen(line, stdin=subprocess.PIPE, stdout=stdout, stderr=stderr)
    with process.stdin:
        process.stdin.write(json.dumps(study).encode())
    return process


def run(study, command, *arguments):
    """Returns the exit code and the output. The study mustn't be refused, or fail a check."""
    with start(study, command, *arguments) as process:
        output = process.stdout.read().decode()
    assert process.returncode in (0, 1), (process.args, json.dumps(study))
    return process.returncode, output


def sweep(study, *options):
    """Returns the output of a sweep in which some blend has to pass."""
    code, output = run(study, "sweep", *options)
    assert code == 0, f"no blend passed, with {options}"
    return output
