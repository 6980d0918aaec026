#!/usr/bin/env python3
"""Checks the built program's answers for two numbers against the model in helpers/model.py.

To try more cases than usual, pass their number.
"""
import random
import re
import sys

sys.dont_write_bytecode = True
from helpers.checks import check_numbers, check_targets_reached, check_warnings
from helpers.model import TARGET_TOLERANCE
from helpers.program import checking, number_after
from helpers.waters import (
    balanced_water, barely_reachable, barely_solvable, copied_from_report, example, extreme_water,
    magnitude, on_target_with_absurd_constants, plant_water, rescaled, water_without, with_ions,
    with_shifted_index, with_trace,
)


def check_never_wrong(problem):
    """Returns true if the program answered. Either way, all that it printed has to be right."""
    with checking(problem) as (model, run):
        check_warnings(model, run)
        if run.stdout:
            index = model.index(model.analysis["ph"], 0)
            assert abs(number_after("Saturation index", run.stdout) - index) <= TARGET_TOLERANCE
            imbalance = number_after("Charge imbalance", run.stdout)
            assert abs(imbalance - model.imbalance) <= abs(model.imbalance) / 10**6
        if run.returncode == 0:
            doses = number_after("Lime", run.stdout), number_after("Acid", run.stdout)
            check_targets_reached(model, *doses)
        elif run.returncode == 1:
            assert not model.is_within_reach()
            obstacles = re.findall(r"(\w+) is an obstacle", run.stdout)
            assert obstacles == [name for name, dose in model.needed().items() if dose < 0]
        else:
            assert run.returncode == 3
        return run.returncode != 3


def main():
    random.seed(1)
    count = int(sys.argv[1]) if len(sys.argv) > 1 else 300
    assert check_numbers(example()) == "reached"
    assert check_numbers(with_ions(example(), 100_000)) == "reached"

    # Water that a plant could see always gets an answer, and every kind of answer comes up.
    answers = {check_numbers(plant_water()) for _ in range(count)}
    assert answers == {"reached", "Lime", "Acid", "Lime and Acid"}, answers

    for _ in range(count // 10):
        assert check_numbers(balanced_water()) != "beyond precision"
        assert check_numbers(water_without("calcium_mol_per_l")) in {"reached", "Acid"}
        assert check_numbers(water_without("total_carbonate_mol_per_l")) == "Carbonate"
        assert check_numbers(copied_from_report(water_without("calcium_mol_per_l"))) == "reached"

    for _ in range(count):
        assert check_numbers(barely_reachable()) == "reached"
        assert check_numbers(copied_from_report(plant_water())) == "reached"

    # Where floats can't hold the constants well enough, it may give up, but it may not refuse.
    for _ in range(count):
        with checking(on_target_with_absurd_constants()) as (_, run):
            assert run.returncode in {0, 3}

    # Out to the ends of a float's range, an answer is right or isn't given. Well inside, it's
    # given.
    for _ in range(count // 3):
        sign = random.choice([-1, 1])
        assert check_never_wrong(rescaled(random.uniform(-280, 280)))
        check_never_wrong(rescaled(random.uniform(-322, -300)))
        check_never_wrong(rescaled(random.uniform(300, 308)))
        assert check_never_wrong(with_shifted_index(sign * magnitude(0, 5)))
        check_never_wrong(with_shifted_index(sign * magnitude(5, 17)))
        check_never_wrong(with_trace(magnitude(-323, -290)))

    # Absurd water never gets a wrong answer, and only goes without one if floats can't give it.
    for absurd_water in extreme_water, barely_solvable:
        answers = {check_numbers(absurd_water()) for _ in range(count)}
        assert {"reached", "beyond precision"} <= answers, answers


main()
