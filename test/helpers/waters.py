"""Problems for the program to solve. Most are drawn at random, so seed `random` first."""
import json
import math
import os
import random
from decimal import Decimal

from .model import ROUNDING, Model


def with_ions(problem, count):
    problem["analysis"]["other_ions"] = [
        {"name": "ion", "charge": random.randint(-3, 3), "mol_per_l": magnitude(-5, -1) / count}
        for _ in range(count)
    ]
    return problem


def with_target(problem, ph, index):
    return {**problem, "target": {"ph": ph, "saturation_index": index}}


def magnitude(low, high):
    return 10 ** random.uniform(low, high)


def example():
    with open(os.path.join(os.path.dirname(__file__), "../../examples/soft-water.json")) as file:
        return json.load(file)


def plant_water():
    problem = with_ions(example(), random.randint(0, 6))
    problem["analysis"].update(
        ph=random.uniform(5, 11),
        calcium_mol_per_l=magnitude(-5, -2),
        total_carbonate_mol_per_l=magnitude(-4, -2),
    )
    problem["target"] = {"ph": random.uniform(6, 11), "saturation_index": random.uniform(-2, 1.5)}
    for name in problem["constants"]:
        problem["constants"][name] += random.uniform(-0.3, 0.3)
    for name in problem["activity_coefficients"]:
        problem["activity_coefficients"][name] = random.uniform(0.3, 1.1)
    return problem


def water_without(amount):
    problem = plant_water()
    problem["analysis"][amount] = 0
    return problem


def balanced_water():
    problem = plant_water()
    imbalance = float(Model(problem).imbalance)
    ion = {"name": "ion", "charge": -1 if imbalance > 0 else 1, "mol_per_l": abs(imbalance)}
    problem["analysis"]["other_ions"].append(ion)
    return problem


def barely_reachable():
    """Returns targets that take doses about the size of rounding, of which neither is negative."""
    problem = plant_water()
    problem["analysis"]["total_carbonate_mol_per_l"] = magnitude(-5, -3)
    model = Model(problem)
    ph = model.analysis["ph"]
    lime = model.analysis["calcium_mol_per_l"] * ROUNDING * Decimal(random.uniform(0.95, 1.1))
    ph = float(ph + Decimal("1.99") * lime / model.buffer(ph))
    problem["target"] = {"ph": ph, "saturation_index": float(model.index(Decimal(repr(ph)), lime))}
    return problem if min(Model(problem).needed().values()) >= 0 else barely_reachable()


def copied_from_report(problem):
    """Returns targets that take no doses or one chemical, rounded to six decimals."""
    dose = Decimal(magnitude(-12, -2))
    has_calcium = problem["analysis"]["calcium_mol_per_l"] > 0
    doses = [(dose, 0), (0, dose), (0, 0)] if has_calcium else [(dose, 0)]
    ph, index = Model(problem).forward(*random.choice(doses))
    problem["target"] = {"ph": float(round(ph, 6)), "saturation_index": float(round(index, 6))}
    return problem


def barely_solvable():
    """Returns targets that take 1 to 10,000 mol/L of lime, which is where floats give out."""
    problem = plant_water()
    problem["analysis"]["total_carbonate_mol_per_l"] = magnitude(-8, 0)
    model = Model(problem)
    index = model.index(model.target["ph"], Decimal(magnitude(0, 4)))
    problem["target"]["saturation_index"] = float(index)
    return problem


def on_target_with_absurd_constants():
    """Returns a water whose targets take only a trace of each dose, far below rounding."""
    problem = plant_water()
    for name, limit in {"pk1": 100, "pk2": 100, "pksp": 10_000}.items():
        problem["constants"][name] += random.choice([0, random.uniform(-limit, limit)])
    model = Model(problem)
    index = math.nextafter(float(model.index(model.analysis["ph"], 0)), math.inf)
    problem["target"] = {"ph": problem["analysis"]["ph"], "saturation_index": index}
    assert min(Model(problem).needed().values()) >= 0
    return problem


def rescaled(power):
    """Returns water with a coefficient times 10**power, and constants that make up for it."""
    problem = plant_water()
    name, shifts = random.choice([
        ("hydrogen", {"pk1": -1, "pk2": -1, "pkw": -1}),
        ("hydroxide", {"pkw": -1}),
        ("carbonic_acid", {"pk1": 1}),
        ("bicarbonate", {"pk1": -1, "pk2": 1}),
        ("carbonate", {"pk2": -1, "pksp": -1}),
        ("calcium", {"pksp": -1}),
    ])
    problem["activity_coefficients"][name] *= 10**power
    for constant, sign in shifts.items():
        problem["constants"][constant] += sign * power
    if name == "hydrogen":
        problem["analysis"]["ph"] -= power
        problem["target"]["ph"] -= power
    return problem


def with_shifted_index(shift):
    """Returns water whose pKsp and target index are both moved, which leaves its doses alone."""
    problem = plant_water()
    problem["constants"]["pksp"] += shift
    problem["target"]["saturation_index"] += shift
    return problem


def with_trace(amount):
    problem = plant_water()
    problem["analysis"][random.choice(["calcium_mol_per_l", "total_carbonate_mol_per_l"])] = amount
    return problem


def extreme_water():
    problem = plant_water()
    problem["analysis"].update(
        ph=random.uniform(-1, 15),
        calcium_mol_per_l=magnitude(-12, 6),
        total_carbonate_mol_per_l=magnitude(-14, 3),
    )
    problem["target"] = {"ph": random.uniform(-1, 15), "saturation_index": random.uniform(-8, 8)}
    return problem


def widened(number):
    low, high = number - random.uniform(0, 1), number + random.uniform(0, 1)
    both = {"min": low, "max": high}
    return random.choice([both, both, {"min": low}, {"max": high}, {}, number])


def with_ranges(problem):
    return with_target(problem, *map(widened, problem["target"].values()))


def nearly_on_target(problem):
    """Returns targets that end within 1.5e-6 of the water's own pH and index, on either side."""
    targets = []
    for own in Model(problem).forward(0, 0):
        end = float(own) + random.uniform(-1.5e-6, 1.5e-6)
        targets.append(random.choice([end, {"min": end}, {"max": end}, {}]))
    return with_target(problem, *targets)


def taking_both(problem):
    """Returns ranges whose least doses are of both chemicals."""
    lime = Decimal(magnitude(-5, -2.5))
    acid = lime * Decimal(random.uniform(1, 3))
    ph, index = map(float, Model(problem).forward(lime, acid))
    low_ph, high_index = ph - magnitude(-2, 0), index + magnitude(-2, 0)
    return with_target(problem, {"min": low_ph, "max": ph}, {"min": index, "max": high_index})
