#!/usr/bin/env python3
"""Checks what the built program prints against a model in decimal arithmetic of many digits.

The model is written from the spec and works in activities, with none of the program's shortcuts.
To try more cases than usual, pass their number.
"""
import json
import math
import os
import random
import re
import subprocess
import sys
from decimal import MAX_EMAX, MIN_EMIN, Context, Decimal, setcontext

setcontext(Context(prec=60, Emin=MIN_EMIN, Emax=MAX_EMAX))
TEN = Decimal(10)
TARGET_TOLERANCE = Decimal("1e-6")
REACH = Decimal("5e-7")  # Targets that some doses come this close to are never refused.
CHARGE_TOLERANCE = Decimal("1e-10")
ROUNDING = Decimal("1e-13")  # of the amounts that a figure is worked out from

# The molar masses of Ca(OH)2 and HCl in mg, to the nearest one, from the atomic weights.
H, O, CL, CA = map(Decimal, ["1007.94", "15999.4", "35453", "40078"])
MOLAR_MASS = {"Lime": round(CA + 2 * (O + H)), "Acid": round(H + CL)}
DOSE_LINE = r"^  (Lime|Acid) .* (\S+) \w+/L \((\S+) mg/L"


class Model:
    def __init__(self, text):
        problem = json.loads(text, parse_float=Decimal, parse_int=Decimal)
        self.analysis, self.target = problem["analysis"], problem["target"]
        self.gamma = problem["activity_coefficients"]
        self.k = {name[1:]: TEN**-pk for name, pk in problem["constants"].items()}
        others = [ion["charge"] * ion["mol_per_l"] for ion in self.analysis["other_ions"]]
        self.cations = sum(charge for charge in others if charge > 0)
        self.anions = sum(-charge for charge in others if charge < 0)
        self.imbalance = 0
        self.imbalance = self.net_charge(self.analysis["ph"], 0, 0)

    def species(self, ph):
        return self.species_at_activity(TEN**-ph)

    def species_at_activity(self, h):
        relative = {
            "carbonic_acid": 1 / self.gamma["carbonic_acid"],
            "bicarbonate": self.k["k1"] / h / self.gamma["bicarbonate"],
            "carbonate": self.k["k1"] * self.k["k2"] / h / h / self.gamma["carbonate"],
        }
        scale = self.analysis["total_carbonate_mol_per_l"] / sum(relative.values())
        return {
            "hydrogen": h / self.gamma["hydrogen"],
            "hydroxide": self.k["kw"] / h / self.gamma["hydroxide"],
            **{name: scale * share for name, share in relative.items()},
        }

    def ions(self, ph, lime, acid):
        """Returns each ion's charge and amount, by its label in the report."""
        s = self.species(ph)
        return {
            "Ca++": (2, self.analysis["calcium_mol_per_l"] + lime),
            "H2CO3 and CO2": (0, s["carbonic_acid"]),
            "HCO3-": (-1, s["bicarbonate"]),
            "CO3--": (-2, s["carbonate"]),
            "H+": (1, s["hydrogen"]),
            "OH-": (-1, s["hydroxide"]),
            "Other cations": (1, self.cations),
            "Other anions": (-1, self.anions),
            "Acid's anion": (-1, acid),
        }

    def net_charge(self, ph, lime, acid):
        return sum(z * amount for z, amount in self.ions(ph, lime, acid).values()) - self.imbalance

    def gross_charge(self, ph, lime, acid):
        """Returns the sum of the charges without their signs, apart from the inert ion's."""
        return sum(abs(z * amount) for z, amount in self.ions(ph, lime, acid).values())

    def buffer(self, ph):
        """Returns the equivalents that it takes to move the pH, for each unit that it moves."""
        step = Decimal("1e-20")
        return (self.net_charge(ph, 0, 0) - self.net_charge(ph + step, 0, 0)) / step

    def index(self, ph, lime):
        calcium = self.analysis["calcium_mol_per_l"] + lime
        return (calcium * self.saturation_ratio_per_calcium(ph)).log10()

    def saturation_ratio_per_calcium(self, ph):
        carbonate = self.gamma["carbonate"] * self.species(ph)["carbonate"]
        return self.gamma["calcium"] * carbonate / self.k["ksp"]

    def forward(self, lime, acid):
        """Returns the pH and the saturation index that the doses give."""
        low, high = Decimal(-400), Decimal(400)
        while high - low > Decimal("1e-12"):
            ph = (low + high) / 2
            low, high = (ph, high) if self.net_charge(ph, lime, acid) > 0 else (low, ph)
        return ph, self.index(ph, lime)

    def needed(self, ph_offset=0, index_offset=0):
        """Returns the doses that reach the targets exactly, which may be negative."""
        ph, index = self.target["ph"] + ph_offset, self.target["saturation_index"] + index_offset
        calcium = TEN**index / self.saturation_ratio_per_calcium(ph)
        lime = calcium - self.analysis["calcium_mol_per_l"]
        return {"Lime": lime, "Acid": self.net_charge(ph, lime, 0)}

    def least_lime(self, ph):
        """Returns the least lime that holds the water at this pH with no negative dose of acid."""
        return max(-self.net_charge(ph, 0, 0) / 2, 0)

    def lowest_index(self, ph):
        return self.index(ph, self.least_lime(ph))

    def highest_ph(self, index):
        low, high = Decimal(-400), Decimal(400)
        while high - low > Decimal("1e-12"):
            ph = (low + high) / 2
            low, high = (ph, high) if self.lowest_index(ph) <= index else (low, ph)
        return ph

    def is_exactly_reachable(self):
        return min(self.needed().values()) >= 0

    def is_within_reach(self):
        offsets = [-REACH, 0, REACH]
        return any(min(self.needed(a, b).values()) >= 0 for a in offsets for b in offsets)

    def is_on_target(self):
        ph, index = self.analysis["ph"], self.index(self.analysis["ph"], 0)
        misses = ph - self.target["ph"], index - self.target["saturation_index"]
        return max(map(abs, misses)) <= REACH


def number_after(label, output):
    return Decimal(re.search(rf"^  {re.escape(label)} +(\S+)", output, re.M)[1])


def check_digits(printed, exact, error=0):
    """Checks a figure to its last digit. Before it was rounded, it may have been off by `error`."""
    half_unit = TEN ** printed.as_tuple().exponent / 2
    assert abs(printed - exact) <= half_unit + error, (printed, exact)


def check_index(output, index, error):
    if index.is_infinite():
        assert "  Saturation index  minus infinity\n" in output
    else:
        check_digits(number_after("Saturation index", output), index, error)


def check_analysis(model, output):
    ph = model.analysis["ph"]
    check_digits(number_after("pH", output), ph, ROUNDING)
    check_index(output, model.index(ph, 0), ROUNDING)

    line = re.search(r"imbalance  (\S+) eq/L \((\S+)%\), (.*)", output)
    imbalance, percent, carried = line.groups()
    gross = model.gross_charge(ph, 0, 0)
    check_digits(Decimal(percent), 100 * model.imbalance / gross, ROUNDING)
    if abs(model.imbalance) <= gross / 10**15:  # It balances to the last digit of a float.
        assert Decimal(imbalance) == 0 and carried == "so there is no inert ion"
    else:
        assert abs(Decimal(imbalance) - model.imbalance) <= abs(model.imbalance) / 10**6
        assert carried == f"carried as an inert {'anion' if model.imbalance > 0 else 'cation'}"


def printed_doses(model, output):
    """Returns the doses that are given or refused, after checking their sizes and masses."""
    needed = model.needed()
    calcium = model.analysis["calcium_mol_per_l"] + max(needed["Lime"], 0)
    charges = model.gross_charge(model.analysis["ph"], 0, 0)
    charges += model.gross_charge(model.target["ph"], needed["Lime"], 0)
    share = ROUNDING * Decimal("1.2")  # A dose that's dropped as rounding was itself rounded.
    error = {"Lime": share * calcium, "Acid": share * charges}

    doses = {}
    for name, dose, mass in re.findall(DOSE_LINE, output, re.M):
        doses[name] = Decimal(dose)
        check_digits(doses[name], needed[name], error[name])
        check_digits(Decimal(mass), needed[name] * MOLAR_MASS[name], error[name] * MOLAR_MASS[name])
    return doses


def check_targets_reached(model, lime, acid):
    assert lime >= 0 and acid >= 0
    ph, index = model.forward(lime, acid)
    assert abs(ph - model.target["ph"]) <= TARGET_TOLERANCE, ph
    assert abs(index - model.target["saturation_index"]) <= TARGET_TOLERANCE, index
    if model.is_exactly_reachable():
        assert abs(model.net_charge(model.target["ph"], lime, acid)) <= CHARGE_TOLERANCE


def printed_nearest_doses(model, output):
    """Returns the doses for targets that none meet exactly, after checking their masses."""
    doses = {}
    for name, dose, mass in re.findall(DOSE_LINE, output, re.M):
        doses[name] = Decimal(dose)
        exact_mass = doses[name] * MOLAR_MASS[name]
        check_digits(Decimal(mass), exact_mass, ROUNDING * exact_mass)
    assert (max if model.is_on_target() else min)(doses.values()) == 0
    return doses


def check_doses(model, output):
    read_doses = printed_doses if model.is_exactly_reachable() else printed_nearest_doses
    doses = read_doses(model, output)
    check_targets_reached(model, doses["Lime"], doses["Acid"])
    check_treated_water(model, output, doses["Lime"], doses["Acid"])


def check_treated_water(model, output, lime, acid):
    # H+ is printed with more digits than the pH, so it says where to compare the other species.
    ph = -(number_after("H+", output) * model.gamma["hydrogen"]).log10()
    assert abs(ph - model.target["ph"]) <= TARGET_TOLERANCE, ph
    check_digits(number_after("pH", output), ph, 10 * ROUNDING)
    check_index(output, model.index(ph, lime), 10 * ROUNDING)

    rounding = 20 * ROUNDING * model.buffer(ph)  # That pH is only as sure as the digits of H+.
    assert abs(model.net_charge(ph, lime, acid)) <= CHARGE_TOLERANCE + rounding

    ions = model.ions(ph, lime, acid)
    for label, (_, amount) in ions.items():
        check_digits(number_after(label, output), amount, 20 * ROUNDING * amount)
    inert = number_after("Inert ion's charge", output)
    check_digits(inert, -model.imbalance, ROUNDING * model.gross_charge(model.analysis["ph"], 0, 0))

    # The printed ions balance too, as far as their 13 digits can show, and add up to the totals.
    terms = [inert] + [z * number_after(label, output) for label, (z, _) in ions.items()]
    error = Decimal("6e-13") * sum(map(abs, terms))
    assert abs(sum(terms)) <= error
    check_digits(number_after("Positive charge", output), sum(t for t in terms if t > 0), error)
    check_digits(number_after("Negative charge", output), sum(-t for t in terms if t < 0), error)
    assert abs(number_after("Net charge", output)) <= min(error, CHARGE_TOLERANCE)


def check_refusal(model, output):
    """Returns the obstacles."""
    if model.analysis["total_carbonate_mol_per_l"] == 0:
        assert re.findall(r"(\w+) is \w+ obstacle", output) == ["Carbonate"]
        return ["Carbonate"]
    assert not model.is_within_reach()
    obstacles = re.findall(r"(\w+) is an obstacle", output)
    assert obstacles == [name for name, dose in model.needed().items() if dose < 0]
    assert obstacles == list(printed_doses(model, output))
    return obstacles


def with_target(problem, ph, index):
    return {**problem, "target": {"ph": ph, "saturation_index": index}}


def check_way_out(problem, model, output):
    """Checks that each pair is right and gets doses, or is left out because it wouldn't get any."""
    ph, index = model.target["ph"], model.target["saturation_index"]
    lines = ""
    for form, pair in [
        ("  At pH {0}, the lowest index is {1}\n", (ph, model.lowest_index(ph))),
        ("  At index {1}, the highest pH is {0}\n", (model.highest_ph(index), index)),
    ]:
        figures = [f"{round(figure, 6) + 0:.6f}" for figure in pair]
        copied = run_program(json.dumps(with_target(problem, *map(float, figures))))
        assert copied.returncode in {0, 3}, figures
        if copied.returncode == 0:
            lines += form.format(*figures)
    assert output.partition("\n\n")[2] == (lines and f"What can be reached\n{lines}"), lines


def check_beyond_precision(model):
    """Checks that floats really couldn't confirm the doses. A refusal needs no such precision."""
    needed = model.needed()
    assert min(needed.values()) >= 0, needed
    check_too_extreme(model, model.target["ph"], needed["Lime"], needed["Acid"])


def check_too_extreme(model, ph, lime, acid):
    # With 16 digits, a balance of 1e-10 eq/L can't be seen in thousands of equivalents, and nor can
    # a pH to 1e-6 where the charges are ten million times the buffer.
    charges = model.gross_charge(ph, lime, acid) + abs(model.imbalance)
    assert charges >= 5000 or charges / model.buffer(ph) >= 10**7, (charges, model.buffer(ph))


def check_warnings(model, run, lime=None):
    """Pass the lime in mol/L if the report doesn't give it in those units."""
    amounts = "calcium_mol_per_l", "total_carbonate_mol_per_l"
    names = [
        *(name for name in amounts if model.analysis[name] > Decimal("0.05")),
        *(f"p{name}" for name, k in model.k.items() if k > Decimal("0.1")),
        *(f"activity_coefficients.{name}" for name, gamma in model.gamma.items() if gamma > 2),
    ]
    if run.stdout and abs(model.imbalance) * 10 > model.gross_charge(model.analysis["ph"], 0, 0):
        names.append("imbalance")
    if run.returncode == 0 and (lime or number_after("Lime", run.stdout)) > Decimal("0.002"):
        names.append("activity coefficients may no longer hold")

    lines = run.stderr.splitlines()
    assert len(lines) == len(names) + (run.returncode == 3), names
    for line, name in zip(lines, names):
        assert line.startswith("limedose: warning: ") and name in line, names


def run_program(text, *options):
    command = [os.environ["PROGRAM"], *options, "-"]
    return subprocess.run(command, input=text, capture_output=True, text=True)


def check(problem):
    """Returns what the program answered, after checking that it's right."""
    text = json.dumps(problem)
    run = run_program(text)
    try:
        model = Model(text)
        check_warnings(model, run)
        analysis, _, answer = run.stdout.partition("\n\n")
        check_analysis(model, analysis)
        if run.returncode == 3:
            assert answer == ""
            check_beyond_precision(model)
            return "beyond precision"
        if run.returncode == 0:
            check_doses(model, answer)
            return "reached"
        assert run.returncode == 1
        obstacles = check_refusal(model, answer)
        if obstacles == ["Carbonate"]:
            assert "What can be reached" not in answer
        else:
            check_way_out(problem, model, answer)
        return " and ".join(obstacles)
    except AssertionError:
        print(text[:2000], run.stdout, run.stderr, sep="\n")
        raise


def check_never_wrong(problem):
    """Returns true if the program answered. Either way, all that it printed has to be right."""
    text = json.dumps(problem)
    run = run_program(text)
    try:
        model = Model(text)
        check_warnings(model, run)
        if run.stdout:
            index = model.index(model.analysis["ph"], 0)
            assert abs(number_after("Saturation index", run.stdout) - index) <= TARGET_TOLERANCE
            imbalance = number_after("Charge imbalance", run.stdout)
            assert abs(imbalance - model.imbalance) <= abs(model.imbalance) / 10**6
        if run.returncode == 0:
            doses = number_after("Lime", run.stdout), number_after("Acid", run.stdout)
            check_targets_reached(model, *doses)
        elif run.returncode == 1:
            assert not model.is_within_reach()
            obstacles = re.findall(r"(\w+) is an obstacle", run.stdout)
            assert obstacles == [name for name, dose in model.needed().items() if dose < 0]
        else:
            assert run.returncode == 3
        return run.returncode != 3
    except AssertionError:
        print(text, run.stdout, run.stderr, sep="\n")
        raise


def with_ions(problem, count):
    problem["analysis"]["other_ions"] = [
        {"name": "ion", "charge": random.randint(-3, 3), "mol_per_l": magnitude(-5, -1) / count}
        for _ in range(count)
    ]
    return problem


def magnitude(low, high):
    return 10 ** random.uniform(low, high)


def example():
    with open(os.path.join(os.path.dirname(__file__), "../examples/soft-water.json")) as file:
        return json.load(file)


def plant_water():
    problem = with_ions(example(), random.randint(0, 6))
    problem["analysis"].update(
        ph=random.uniform(5, 11),
        calcium_mol_per_l=magnitude(-5, -2),
        total_carbonate_mol_per_l=magnitude(-4, -2),
    )
    problem["target"] = {"ph": random.uniform(6, 11), "saturation_index": random.uniform(-2, 1.5)}
    for name in problem["constants"]:
        problem["constants"][name] += random.uniform(-0.3, 0.3)
    for name in problem["activity_coefficients"]:
        problem["activity_coefficients"][name] = random.uniform(0.3, 1.1)
    return problem


def water_without(amount):
    problem = plant_water()
    problem["analysis"][amount] = 0
    return problem


def balanced_water():
    problem = plant_water()
    imbalance = float(Model(json.dumps(problem)).imbalance)
    ion = {"name": "ion", "charge": -1 if imbalance > 0 else 1, "mol_per_l": abs(imbalance)}
    problem["analysis"]["other_ions"].append(ion)
    return problem


def barely_reachable():
    """Returns targets that take doses about the size of rounding, of which neither is negative."""
    problem = plant_water()
    problem["analysis"]["total_carbonate_mol_per_l"] = magnitude(-5, -3)
    model = Model(json.dumps(problem))
    ph = model.analysis["ph"]
    lime = model.analysis["calcium_mol_per_l"] * ROUNDING * Decimal(random.uniform(0.95, 1.1))
    ph = float(ph + Decimal("1.99") * lime / model.buffer(ph))
    problem["target"] = {"ph": ph, "saturation_index": float(model.index(Decimal(repr(ph)), lime))}
    return problem if min(Model(json.dumps(problem)).needed().values()) >= 0 else barely_reachable()


def copied_from_report(problem):
    """Returns targets that take no doses or one chemical, rounded to six decimals."""
    dose = Decimal(magnitude(-12, -2))
    has_calcium = problem["analysis"]["calcium_mol_per_l"] > 0
    doses = [(dose, 0), (0, dose), (0, 0)] if has_calcium else [(dose, 0)]
    ph, index = Model(json.dumps(problem)).forward(*random.choice(doses))
    problem["target"] = {"ph": float(round(ph, 6)), "saturation_index": float(round(index, 6))}
    return problem


def barely_solvable():
    """Returns targets that take 1 to 10,000 mol/L of lime, which is where floats give out."""
    problem = plant_water()
    problem["analysis"]["total_carbonate_mol_per_l"] = magnitude(-8, 0)
    model = Model(json.dumps(problem))
    index = model.index(model.target["ph"], Decimal(magnitude(0, 4)))
    problem["target"]["saturation_index"] = float(index)
    return problem


def on_target_with_absurd_constants():
    """Returns a water whose targets take only a trace of each dose, far below rounding."""
    problem = plant_water()
    for name, limit in {"pk1": 100, "pk2": 100, "pksp": 10_000}.items():
        problem["constants"][name] += random.choice([0, random.uniform(-limit, limit)])
    model = Model(json.dumps(problem))
    index = math.nextafter(float(model.index(model.analysis["ph"], 0)), math.inf)
    problem["target"] = {"ph": problem["analysis"]["ph"], "saturation_index": index}
    assert min(Model(json.dumps(problem)).needed().values()) >= 0
    return problem


def rescaled(power):
    """Returns water with a coefficient times 10**power, and constants that make up for it."""
    problem = plant_water()
    name, shifts = random.choice([
        ("hydrogen", {"pk1": -1, "pk2": -1, "pkw": -1}),
        ("hydroxide", {"pkw": -1}),
        ("carbonic_acid", {"pk1": 1}),
        ("bicarbonate", {"pk1": -1, "pk2": 1}),
        ("carbonate", {"pk2": -1, "pksp": -1}),
        ("calcium", {"pksp": -1}),
    ])
    problem["activity_coefficients"][name] *= 10**power
    for constant, sign in shifts.items():
        problem["constants"][constant] += sign * power
    if name == "hydrogen":
        problem["analysis"]["ph"] -= power
        problem["target"]["ph"] -= power
    return problem


def with_shifted_index(shift):
    """Returns water whose pKsp and target index are both moved, which leaves its doses alone."""
    problem = plant_water()
    problem["constants"]["pksp"] += shift
    problem["target"]["saturation_index"] += shift
    return problem


def with_trace(amount):
    problem = plant_water()
    problem["analysis"][random.choice(["calcium_mol_per_l", "total_carbonate_mol_per_l"])] = amount
    return problem


def extreme_water():
    problem = plant_water()
    problem["analysis"].update(
        ph=random.uniform(-1, 15),
        calcium_mol_per_l=magnitude(-12, 6),
        total_carbonate_mol_per_l=magnitude(-14, 3),
    )
    problem["target"] = {"ph": random.uniform(-1, 15), "saturation_index": random.uniform(-8, 8)}
    return problem


def main():
    random.seed(1)
    count = int(sys.argv[1]) if len(sys.argv) > 1 else 300
    assert check(example()) == "reached"
    assert check(with_ions(example(), 100_000)) == "reached"

    # Water that a plant could see always gets an answer, and every kind of answer comes up.
    answers = {check(plant_water()) for _ in range(count)}
    assert answers == {"reached", "Lime", "Acid", "Lime and Acid"}, answers

    for _ in range(count // 10):
        assert check(balanced_water()) != "beyond precision"
        assert check(water_without("calcium_mol_per_l")) in {"reached", "Acid"}
        assert check(water_without("total_carbonate_mol_per_l")) == "Carbonate"
        assert check(copied_from_report(water_without("calcium_mol_per_l"))) == "reached"

    for _ in range(count):
        assert check(barely_reachable()) == "reached"
        assert check(copied_from_report(plant_water())) == "reached"

    # Where floats can't hold the constants well enough, it may give up, but it may not refuse.
    for _ in range(count):
        text = json.dumps(on_target_with_absurd_constants())
        assert run_program(text).returncode in {0, 3}, text

    # Out to the ends of a float's range, an answer is right or isn't given. Well inside, it's given.
    for _ in range(count // 3):
        sign = random.choice([-1, 1])
        assert check_never_wrong(rescaled(random.uniform(-280, 280)))
        check_never_wrong(rescaled(random.uniform(-322, -300)))
        check_never_wrong(rescaled(random.uniform(300, 308)))
        assert check_never_wrong(with_shifted_index(sign * magnitude(0, 5)))
        check_never_wrong(with_shifted_index(sign * magnitude(5, 17)))
        check_never_wrong(with_trace(magnitude(-323, -290)))

    # Absurd water never gets a wrong answer, and only goes without one if floats can't give it.
    for absurd_water in extreme_water, barely_solvable:
        answers = {check(absurd_water()) for _ in range(count)}
        assert {"reached", "beyond precision"} <= answers, answers


if __name__ == "__main__":
    main()
