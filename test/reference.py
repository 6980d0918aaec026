#!/usr/bin/env python3
"""Checks what the built program prints against a model in decimal arithmetic of many digits.

The model is written from the spec and works in activities, with none of the program's shortcuts.
To try more cases than usual, pass their number.
"""
import json
import os
import random
import re
import subprocess
import sys
from decimal import Decimal, getcontext

getcontext().prec = 60
TEN = Decimal(10)
TARGET_TOLERANCE = Decimal("1e-6")
CHARGE_TOLERANCE = Decimal("1e-10")


class Model:
    def __init__(self, text):
        problem = json.loads(text, parse_float=Decimal, parse_int=Decimal)
        self.analysis, self.target = problem["analysis"], problem["target"]
        self.gamma = problem["activity_coefficients"]
        self.k = {name[1:]: TEN**-pk for name, pk in problem["constants"].items()}
        self.others = sum(ion["charge"] * ion["mol_per_l"] for ion in self.analysis["other_ions"])
        self.imbalance = 0
        self.imbalance = self.net_charge(self.analysis["ph"], 0, 0)

    def species(self, ph):
        h = TEN**-ph
        relative = {
            "carbonic_acid": 1 / self.gamma["carbonic_acid"],
            "bicarbonate": self.k["k1"] / h / self.gamma["bicarbonate"],
            "carbonate": self.k["k1"] * self.k["k2"] / h / h / self.gamma["carbonate"],
        }
        scale = self.analysis["total_carbonate_mol_per_l"] / sum(relative.values())
        return {
            "hydrogen": h / self.gamma["hydrogen"],
            "hydroxide": self.k["kw"] / h / self.gamma["hydroxide"],
            **{name: scale * share for name, share in relative.items()},
        }

    def net_charge(self, ph, lime, acid):
        s = self.species(ph)
        positive = s["hydrogen"] + 2 * (self.analysis["calcium_mol_per_l"] + lime)
        negative = s["hydroxide"] + s["bicarbonate"] + 2 * s["carbonate"] + acid
        return positive - negative + self.others - self.imbalance

    def saturation_ratio_per_calcium(self, ph):
        carbonate = self.gamma["carbonate"] * self.species(ph)["carbonate"]
        return self.gamma["calcium"] * carbonate / self.k["ksp"]

    def forward(self, lime, acid):
        """Returns the pH and the saturation index that the doses give."""
        low, high = Decimal(-400), Decimal(400)
        while high - low > Decimal("1e-12"):
            ph = (low + high) / 2
            low, high = (ph, high) if self.net_charge(ph, lime, acid) > 0 else (low, ph)
        calcium = self.analysis["calcium_mol_per_l"] + lime
        return ph, (calcium * self.saturation_ratio_per_calcium(ph)).log10()

    def needed(self):
        """Returns the doses that reach the targets, which may be negative."""
        ph = self.target["ph"]
        calcium = TEN ** self.target["saturation_index"] / self.saturation_ratio_per_calcium(ph)
        lime = calcium - self.analysis["calcium_mol_per_l"]
        return {"Lime": lime, "Acid": self.net_charge(ph, lime, 0)}


def number_after(label, output):
    return Decimal(re.search(rf"^  {re.escape(label)} +(\S+)", output, re.M)[1])


def check_doses(model, output):
    lime, acid = number_after("Lime", output), number_after("Acid", output)
    assert lime >= 0 and acid >= 0
    ph, index = model.forward(lime, acid)
    assert abs(ph - model.target["ph"]) <= TARGET_TOLERANCE, ph
    assert abs(index - model.target["saturation_index"]) <= TARGET_TOLERANCE, index
    assert abs(model.net_charge(model.target["ph"], lime, acid)) <= CHARGE_TOLERANCE

    # The printed ions balance too, as far as their 13 digits can show.
    charges = {"Ca++": 2, "HCO3-": -1, "CO3--": -2, "H+": 1, "OH-": -1, "Other cations": 1,
               "Other anions": -1, "Acid's anion": -1, "Inert ion's charge": 1}
    terms = [charge * number_after(label, output) for label, charge in charges.items()]
    assert abs(sum(terms)) <= Decimal("6e-13") * sum(map(abs, terms))


def check(problem):
    """Returns what the program answered, after checking that it's right."""
    text = json.dumps(problem)
    run = subprocess.run([os.environ["PROGRAM"], "-"], input=text, capture_output=True, text=True)
    try:
        if run.returncode == 3:
            assert "Doses" not in run.stdout and "obstacle" not in run.stdout
            return "beyond precision"
        model = Model(text)
        imbalance = number_after("Charge imbalance", run.stdout)
        assert abs(imbalance - model.imbalance) <= abs(model.imbalance) / 10**6
        if run.returncode == 0:
            check_doses(model, run.stdout)
            return "reached"
        assert run.returncode == 1
        obstacles = re.findall(r"(\w+) is an obstacle", run.stdout)
        assert obstacles == [name for name, dose in model.needed().items() if dose < 0]
        return " and ".join(obstacles)
    except AssertionError:
        print(text[:2000], run.stdout, run.stderr, sep="\n")
        raise


def with_ions(problem, count):
    problem["analysis"]["other_ions"] = [
        {"name": "ion", "charge": random.randint(-3, 3), "mol_per_l": magnitude(-5, -1) / count}
        for _ in range(count)
    ]
    return problem


def magnitude(low, high):
    return 10 ** random.uniform(low, high)


def example():
    with open(os.path.join(os.path.dirname(__file__), "../examples/soft-water.json")) as file:
        return json.load(file)


def plant_water():
    problem = with_ions(example(), random.randint(0, 6))
    problem["analysis"].update(
        ph=random.uniform(5, 11),
        calcium_mol_per_l=magnitude(-5, -2),
        total_carbonate_mol_per_l=magnitude(-4, -2),
    )
    problem["target"] = {"ph": random.uniform(6, 11), "saturation_index": random.uniform(-2, 1.5)}
    for name in problem["constants"]:
        problem["constants"][name] += random.uniform(-0.3, 0.3)
    for name in problem["activity_coefficients"]:
        problem["activity_coefficients"][name] = random.uniform(0.3, 1.1)
    return problem


def extreme_water():
    problem = plant_water()
    problem["analysis"].update(
        ph=random.uniform(-1, 15),
        calcium_mol_per_l=magnitude(-12, 6),
        total_carbonate_mol_per_l=magnitude(-14, 3),
    )
    problem["target"] = {"ph": random.uniform(-1, 15), "saturation_index": random.uniform(-8, 8)}
    return problem


def main():
    random.seed(1)
    count = int(sys.argv[1]) if len(sys.argv) > 1 else 300
    assert check(example()) == "reached"
    assert check(with_ions(example(), 100_000)) == "reached"

    # Water that a plant could see always gets an answer, and every kind of answer comes up.
    answers = {check(plant_water()) for _ in range(count)}
    assert answers == {"reached", "Lime", "Acid", "Lime and Acid"}, answers

    # Absurd water may be beyond the program's precision, but never gets a wrong answer.
    answers = {check(extreme_water()) for _ in range(count)}
    assert {"reached", "beyond precision"} <= answers, answers


main()
