"""Runs the built program, and reads its report."""
import os
import re
import subprocess
from decimal import Decimal


def run_program(text, *options):
    command = [os.environ["PROGRAM"], *options, "-"]
    return subprocess.run(command, input=text, capture_output=True, text=True)


def number_after(label, output):
    return Decimal(re.search(rf"^  {re.escape(label)} +(\S+)", output, re.M)[1])
