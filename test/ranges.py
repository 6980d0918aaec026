#!/usr/bin/env python3
"""Checks the built program's answers for ranges against the model in helpers/model.py.

This doesn't work out the least doses as the program does. It tries rival doses at many pH values,
and looks for some that land in both ranges with less of a chemical. To try more cases than usual,
pass their number.
"""
import random
import sys
from decimal import Decimal

sys.dont_write_bytecode = True
from helpers.checks import (
    check_analysis, check_numbers, check_too_extreme, check_treated_water, check_warnings,
)
from helpers.model import INFINITY, ROUNDING, TARGET_TOLERANCE, TEN, ends
from helpers.program import checking, number_after, run_program
from helpers.waters import (
    example, extreme_water, plant_water, water_without, with_ions, with_ranges, with_target,
)


def least_doses_at(model, ph, least_index):
    lime = model.least_lime(ph)
    if model.index(ph, lime) < least_index:
        calcium = TEN**least_index / model.saturation_ratio_per_calcium(ph)
        lime = calcium - model.analysis["calcium_mol_per_l"]
    return lime, model.net_charge(ph, lime, 0)


def rivals(model, near):
    """Yields the least doses that land in both ranges at each of many pH values, if any do."""
    (low, high), (least, most) = ends(model.target["ph"]), ends(model.target["saturation_index"])
    if model.analysis["total_carbonate_mol_per_l"] == 0 and least > -INFINITY:
        return
    nearby = [near + sign * TEN**-power for sign in (-1, 1) for power in (1, 3, 6, 9)]
    for ph in [low, high, model.analysis["ph"], *nearby, *map(Decimal, range(-1, 16))]:
        if ph.is_finite() and low <= ph <= high and model.lowest_index(ph) <= most:
            yield least_doses_at(model, ph, least)


def check_least_doses(model, output):
    """Returns the chemicals that are given."""
    lime, acid = number_after("Lime", output), number_after("Acid", output)
    assert lime >= 0 and acid >= 0
    ph, index = model.forward(lime, acid)
    for reached, name in (ph, "ph"), (index, "saturation_index"):
        low, high = ends(model.target[name])
        assert low - TARGET_TOLERANCE <= reached <= high + TARGET_TOLERANCE, reached

    charges = model.gross_charge(model.analysis["ph"], 0, 0) + model.gross_charge(ph, lime, 0)
    for rival in rivals(model, ph):
        for dose, rival_dose in zip((lime, acid), rival):
            assert dose <= rival_dose + 2 * ROUNDING * charges, rival
            assert dose == 0 or rival_dose > 1e-50, rival  # The model rounds at 60 digits.

    check_treated_water(model, output, ph, lime, acid)
    given = [name for name, dose in [("lime", lime), ("acid", acid)] if dose > 0]
    return " and ".join(given) or "nothing"


def check_beyond_precision(model):
    """Checks that floats really couldn't confirm the least doses."""
    (low, high), (least, most) = ends(model.target["ph"]), ends(model.target["saturation_index"])
    assert low == -INFINITY or model.lowest_index(low) <= most
    ph = min(max(model.analysis["ph"], model.highest_ph(least)), model.highest_ph(most))
    ph = min(max(ph, low), high)
    check_too_extreme(model, ph, *least_doses_at(model, ph, least))


def check_corner(problem, run, ph_end, index_end):
    """Checks that the answer is the one for two of the ends as numbers, and that that's right."""
    ph, index = problem["target"].values()
    corner = with_target(problem, ends(ph)[ph_end], ends(index)[index_end])
    as_numbers = run_program(corner)
    assert (run.returncode, run.stdout) == (as_numbers.returncode, as_numbers.stdout)
    check_numbers(corner)


def check_ranges(problem):
    """Returns what the program answered, after checking that it's right."""
    with checking(problem) as (model, run):
        check_warnings(model, run)
        analysis, _, answer = run.stdout.partition("\n\n")
        check_analysis(model, analysis)
        if run.returncode == 3:
            assert answer == ""
            check_beyond_precision(model)
            return "beyond precision"
        if run.returncode == 0:
            chemicals = check_least_doses(model, answer)
            if chemicals == "lime and acid":
                check_corner(problem, run, ph_end=1, index_end=0)
            return chemicals
        assert run.returncode == 1 and not any(rivals(model, model.analysis["ph"]))
        if model.analysis["total_carbonate_mol_per_l"] == 0:
            assert ends(model.target["saturation_index"])[0] > -INFINITY
            assert answer.endswith("the water has none, and neither chemical adds any.\n")
        else:
            check_corner(problem, run, ph_end=0, index_end=1)
        return "refused"


def main():
    random.seed(1)
    count = int(sys.argv[1]) if len(sys.argv) > 1 else 300
    band = {"min": 7, "max": 9}, {"min": 0, "max": 0.3}
    assert check_ranges(with_target(with_ions(example(), 100_000), *band)) == "lime"

    # Water that a plant could see always gets an answer, and every kind of answer comes up.
    every_answer = {"nothing", "lime", "acid", "lime and acid", "refused"}
    answers = {check_ranges(with_ranges(plant_water())) for _ in range(count)}
    assert answers == every_answer, answers

    for amount in "calcium_mol_per_l", "total_carbonate_mol_per_l":
        for _ in range(count // 4):
            assert check_ranges(with_ranges(water_without(amount))) in every_answer

    # Absurd water may go without an answer, but never gets a wrong one.
    answers = {check_ranges(with_ranges(extreme_water())) for _ in range(count)}
    assert answers == every_answer | {"beyond precision"}, answers


main()
