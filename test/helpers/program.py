"""Runs the built program, and reads its report."""
import json
import os
import re
import subprocess
from contextlib import contextmanager
from decimal import Decimal

from .model import Model


def run_program(problem, *options):
    command = [os.environ["PROGRAM"], *options, "-"]
    return subprocess.run(command, input=json.dumps(problem), capture_output=True, text=True)


@contextmanager
def checking(problem, *options):
    """Gives the problem's model and the program's run, and prints the run if a check fails."""
    run = run_program(problem, *options)
    try:
        yield Model(problem), run
    except AssertionError:
        print(*options, json.dumps(problem)[:2000], run.stdout, run.stderr, sep="\n")
        raise


def number_after(label, output):
    return Decimal(re.search(rf"^  {re.escape(label)} +(\S+)", output, re.M)[1])
