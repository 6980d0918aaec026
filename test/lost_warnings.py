#!/usr/bin/env python3
"""Checks that a warning that can't be written changes neither the report nor the exit code."""
import json
import os
import subprocess
import sys

sys.dont_write_bytecode = True
from helpers.waters import example

# A section of the example, its fields that are changed to get a warning, and the exit code.
CASES = [
    ("constants", {"pk1": 4.47e-07}, 0),
    ("target", {"ph": 7.5}, 0),
    ("analysis", {"other_ions": [{"name": "chloride", "charge": -1, "mol_per_l": 0.003}]}, 0),
    ("activity_coefficients", {"calcium": 80}, 1),
    ("constants", {"pk1": -635}, 3),
]


def run(redirection="", stderr=subprocess.PIPE):
    command = ["sh", "-c", f'exec "$PROGRAM" water.json {redirection}']
    return subprocess.run(command, stdout=subprocess.PIPE, stderr=stderr, timeout=60)


def run_into_broken_pipe():
    reader, writer = os.pipe()
    os.close(reader)
    with open(writer, "wb") as pipe:
        return run(stderr=pipe)


for section, fields, code in CASES:
    problem = example()
    problem[section].update(fields)
    with open("water.json", "w") as file:
        json.dump(problem, file)
    usual = run()
    assert usual.returncode == code and usual.stderr.startswith(b"limedose: warning: "), usual
    for lost in run("2>&-"), run("2>/dev/full"), run("2<water.json"), run_into_broken_pipe():
        assert (lost.returncode, lost.stdout) == (code, usual.stdout), lost
