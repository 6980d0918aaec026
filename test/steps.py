#!/usr/bin/env python3
"""Checks the built program's answers with --step against the model in reference.py.

The other scripts check the answer without the option, so this starts from that. To try more cases
than usual, pass their number.
"""
import json
import math
import random
import re
import sys
from decimal import Decimal

sys.dont_write_bytecode = True
from ranges import ends, with_ranges
from reference import (
    MOLAR_MASS, TARGET_TOLERANCE, Model, check_digits, check_index, check_too_extreme,
    check_warnings, copied_from_report, example, extreme_water, magnitude, number_after,
    plant_water, run_program, water_without, with_ions, with_target,
)

SLACK = Decimal("1e-9")  # for the rounding of a pH or an index

SHORT_REPORT = r"""Doses
  Lime  (\d+\.\d{3}) mg/L as Ca\(OH\)2
  Acid  (\d+\.\d{3}) mg/L as HCl

Treated water, solved forward from the doses
  pH                .+
  Saturation index  .+
"""


def miss(model, ph, index):
    """Returns how far the water is from the target that it's furthest from."""
    misses = [0]
    for reached, name in (ph, "ph"), (index, "saturation_index"):
        low, high = ends(model.target[name])
        if not low <= reached <= high:
            misses.append(low - reached if reached < low else reached - high)
    return max(misses)


def check_answer(model, step, usual, run):
    assert run.returncode == usual.returncode
    if usual.returncode != 0:
        assert (run.stdout, run.stderr) == (usual.stdout, usual.stderr)
        return "no doses"

    masses = {
        name: math.ceil(number_after(name, usual.stdout) * molar_mass / step) * step
        for name, molar_mass in MOLAR_MASS.items()
    }
    if miss(model, *model.forward(0, 0)) <= TARGET_TOLERANCE:
        masses = dict.fromkeys(masses, Decimal(0))
    lime, acid = (mass / MOLAR_MASS[name] for name, mass in masses.items())
    ph, index = model.forward(lime, acid)

    if run.stdout == usual.stdout:
        *others, last = run.stderr.splitlines()
        assert others == usual.stderr.splitlines() and last.startswith("limedose: warning: --step")
        if "too extreme" in last:
            check_too_extreme(model, ph, lime, acid)
            return "too extreme"
        assert "miss the targets" in last and miss(model, ph, index) > TARGET_TOLERANCE - SLACK
        return "off target"

    analysis, _, answer = run.stdout.partition("\n\n")
    assert analysis == usual.stdout.partition("\n\n")[0]
    assert list(map(Decimal, re.fullmatch(SHORT_REPORT, answer).groups())) == [*masses.values()]
    assert miss(model, ph, index) <= TARGET_TOLERANCE, (ph, index)
    check_digits(number_after("pH", answer), ph, SLACK)
    check_index(answer, index, SLACK)
    check_warnings(model, run, lime)
    return "in steps"


def check_steps(problem, step=None):
    """Returns what the program answered, after checking that it's right."""
    step = Decimal(step or f"{magnitude(-3, 2):.3f}")
    text = json.dumps(problem)
    run = run_program(text, "--step", str(step))
    try:
        return check_answer(Model(text), step, run_program(text), run)
    except AssertionError:
        print(step, text[:2000], run.stdout, run.stderr, sep="\n")
        raise


def nearly_on_target(problem):
    """Returns targets that end within 1.5e-6 of the water's own pH and index, on either side."""
    targets = []
    for own in Model(json.dumps(problem)).forward(0, 0):
        end = float(own) + random.uniform(-1.5e-6, 1.5e-6)
        targets.append(random.choice([end, {"min": end}, {"max": end}, {}]))
    return with_target(problem, *targets)


def main():
    random.seed(1)
    count = int(sys.argv[1]) if len(sys.argv) > 1 else 300
    band = {"min": 7.5, "max": 8.5}, {"min": 0, "max": 0.3}
    assert check_steps(with_target(with_ions(example(), 100_000), *band), "0.5") == "in steps"

    # Water that a plant could see is never too extreme, and every other kind of answer comes up.
    every_answer = {"no doses", "in steps", "off target"}
    answers = {check_steps(with_ranges(plant_water())) for _ in range(count)}
    assert answers == every_answer, answers

    for _ in range(count // 4):
        assert check_steps(plant_water()) in every_answer
        assert check_steps(copied_from_report(plant_water()), "0.001") in every_answer
        assert check_steps(nearly_on_target(plant_water())) in every_answer
        for amount in "calcium_mol_per_l", "total_carbonate_mol_per_l":
            assert check_steps(with_ranges(water_without(amount))) in every_answer

    # Absurd water may go without steps, but never gets wrong ones.
    answers = {check_steps(with_ranges(extreme_water())) for _ in range(count)}
    assert answers >= every_answer, answers


main()
