#!/usr/bin/env python3
"""Checks that a warning that can't be written changes neither the report nor the exit code."""
import os
import subprocess

with open(os.path.join(os.path.dirname(__file__), "../examples/soft-water.json")) as file:
    EXAMPLE = file.read()

# A piece of the example, a replacement that gets a warning, and the exit code.
CASES = [
    ("6.35", "4.47e-07", 0),
    ("8.3", "7.5", 0),
    ("0.0003", "0.003", 0),
    ('"calcium": 0.8', '"calcium": 80', 1),
    ("6.35", "-635", 3),
]


def run(redirection="", stderr=subprocess.PIPE):
    command = ["sh", "-c", f'exec "$PROGRAM" water.json {redirection}']
    return subprocess.run(command, stdout=subprocess.PIPE, stderr=stderr, timeout=60)


def run_into_broken_pipe():
    reader, writer = os.pipe()
    os.close(reader)
    with open(writer, "wb") as pipe:
        return run(stderr=pipe)


for piece, replacement, code in CASES:
    with open("water.json", "w") as file:
        file.write(EXAMPLE.replace(piece, replacement))
    usual = run()
    assert usual.returncode == code and usual.stderr.startswith(b"limedose: warning: "), usual
    for lost in run("2>&-"), run("2>/dev/full"), run("2<water.json"), run_into_broken_pipe():
        assert (lost.returncode, lost.stdout) == (code, usual.stdout), lost
