#!/usr/bin/env python3
"""Checks the built program's answers with --step against the model in helpers/model.py.

The other scripts check the answer without the option, so this starts from that. To try more cases
than usual, pass their number.
"""
import math
import os
import random
import re
import sys
from decimal import Decimal

sys.dont_write_bytecode = True
from helpers.checks import check_digits, check_index, check_too_extreme, check_warnings
from helpers.model import INFINITY, MOLAR_MASS, TARGET_TOLERANCE, TEN, ends
from helpers.program import checking, number_after, run_program
from helpers.waters import (
    copied_from_report, example, extreme_water, magnitude, nearly_on_target, plant_water,
    taking_both, water_without, with_ions, with_ranges, with_target,
)

SLACK = Decimal("1e-9")  # for the rounding of a pH or an index
MAX_EXTRA = 10  # mg/L above each least dose

SHORT_REPORT = r"""Doses
  Lime  (\d+\.\d{3}) mg/L as Ca\(OH\)2
  Acid  (\d+\.\d{3}) mg/L as HCl

Treated water, solved forward from the doses
  pH                .+
  Saturation index  .+
"""


def miss(model, ph, index):
    """Returns how far the water is from the target that it's furthest from."""
    misses = [0]
    for reached, name in (ph, "ph"), (index, "saturation_index"):
        low, high = ends(model.target[name])
        if not low <= reached <= high:
            misses.append(low - reached if reached < low else reached - high)
    return max(misses)


def alkalinity(model, h):
    """Returns the alkalinity at this activity of H+, which may be 0 or infinite."""
    if h in (0, INFINITY):
        return INFINITY if h == 0 else -INFINITY
    s = model.species_at_activity(h)
    return s["bicarbonate"] + 2 * s["carbonate"] + s["hydroxide"] - s["hydrogen"]


def activity_for(model, saturation_ratio, lime):
    """Returns the activity of H+ that gives this ratio, or 0 if no pH is high enough."""
    if saturation_ratio == 0:
        return INFINITY
    k, gamma = model.k, model.gamma
    calcium = gamma["calcium"] * (model.analysis["calcium_mol_per_l"] + lime)
    total = model.analysis["total_carbonate_mol_per_l"] * calcium / (saturation_ratio * k["ksp"])
    a, b = 1 / (gamma["carbonic_acid"] * k["k1"] * k["k2"]), 1 / (gamma["bicarbonate"] * k["k2"])
    c = max(total - 1 / gamma["carbonate"], 0)
    return 2 * c / (b + (b * b + 4 * a * c).sqrt())


def first_pair_to_land(model, least, step):
    """Works back from the targets to the acid that each lime allows, which the program doesn't."""
    phs, indexes = (
        (low - TARGET_TOLERANCE, high + TARGET_TOLERANCE)
        for low, high in map(ends, model.target.values())
    )
    own, *for_phs = (alkalinity(model, TEN**-ph) for ph in (model.analysis["ph"], *phs))
    ratios = [TEN**index for index in indexes]

    first, last = math.ceil(least["Lime"] / step), math.floor((least["Lime"] + MAX_EXTRA) / step)
    for count in range(first, last + 1):
        lime = count * step / MOLAR_MASS["Lime"]
        for_indexes = [alkalinity(model, activity_for(model, ratio, lime)) for ratio in ratios]
        low = (own + 2 * lime - min(for_phs[1], for_indexes[1])) * MOLAR_MASS["Acid"]
        high = (own + 2 * lime - max(for_phs[0], for_indexes[0])) * MOLAR_MASS["Acid"]
        acid = rounded_up(max(low, least["Acid"]), step)
        if acid <= min(high, least["Acid"] + MAX_EXTRA):
            return {"Lime": count * step, "Acid": acid}
    return None


def rounded_up(mass, step):
    return math.ceil(mass / step) * step


def in_moles(masses):
    return [mass / MOLAR_MASS[name] for name, mass in masses.items()]


def expected_masses(model, least, step):
    """Returns the kind of answer that's due, and its doses. If none land, they're those rounded."""
    rounded = {name: rounded_up(mass, step) for name, mass in least.items()}
    for masses in dict.fromkeys(least, Decimal(0)), rounded:
        if miss(model, *model.forward(*in_moles(masses))) <= TARGET_TOLERANCE:
            return "in steps", masses
    if min(least.values()) > 0 and (masses := first_pair_to_land(model, least, step)):
        return "in higher steps", masses
    return "off target", rounded


def check_answer(model, step, usual, run):
    assert run.returncode == usual.returncode
    if usual.returncode != 0:
        assert (run.stdout, run.stderr) == (usual.stdout, usual.stderr)
        return "no doses"

    least = {name: number_after(name, usual.stdout) * mass for name, mass in MOLAR_MASS.items()}
    kind, masses = expected_masses(model, least, step)
    lime, acid = in_moles(masses)
    ph, index = model.forward(lime, acid)

    if run.stdout == usual.stdout:
        *others, last = run.stderr.splitlines()
        assert others == usual.stderr.splitlines() and last.startswith("limedose: warning: --step")
        if "too extreme" in last:
            check_too_extreme(model, ph, lime, acid)
            return "too extreme"
        assert "miss the targets" in last and miss(model, ph, index) > TARGET_TOLERANCE - SLACK
        return "off target"

    analysis, _, answer = run.stdout.partition("\n\n")
    assert analysis == usual.stdout.partition("\n\n")[0]
    assert list(map(Decimal, re.fullmatch(SHORT_REPORT, answer).groups())) == [*masses.values()]
    assert miss(model, ph, index) <= TARGET_TOLERANCE, (ph, index)
    check_digits(number_after("pH", answer), ph, SLACK)
    check_index(answer, index, SLACK)
    check_warnings(model, run, lime)
    return kind


def check_steps(problem, step=None):
    """Returns what the program answered, after checking that it's right."""
    step = Decimal(step or f"{magnitude(-3, 2):.3f}")
    with checking(problem, "--step", str(step)) as (model, run):
        return check_answer(model, step, run_program(problem), run)


def check_longest_search():
    """No pair lands on the example's numbers, so the finest step goes through all 10 mg/L."""
    start = os.times().children_user
    run = run_program(example(), "--step", "0.001")
    assert "miss the targets" in run.stderr and os.times().children_user - start < 1


def main():
    random.seed(1)
    count = int(sys.argv[1]) if len(sys.argv) > 1 else 300
    band = {"min": 7.5, "max": 8.5}, {"min": 0, "max": 0.3}
    assert check_steps(with_target(with_ions(example(), 100_000), *band), "0.5") == "in steps"
    check_longest_search()

    # Water that a plant could see is never too extreme, and every other kind of answer comes up.
    every_answer = {"no doses", "in steps", "in higher steps", "off target"}
    answers = {check_steps(with_ranges(plant_water())) for _ in range(count)}
    assert answers == every_answer, answers

    for _ in range(count // 4):
        assert check_steps(plant_water()) in every_answer
        assert check_steps(copied_from_report(plant_water()), "0.001") in every_answer
        assert check_steps(nearly_on_target(plant_water())) in every_answer
        assert check_steps(taking_both(plant_water())) in every_answer - {"no doses"}
        for amount in "calcium_mol_per_l", "total_carbonate_mol_per_l":
            assert check_steps(with_ranges(water_without(amount))) in every_answer

    # Absurd water may go without steps, but never gets wrong ones.
    answers = {check_steps(with_ranges(extreme_water())) for _ in range(count)}
    assert answers >= every_answer, answers


main()
