"""Checks of what the program printed against the model. Each fails by an assertion."""
import re
from decimal import Decimal

from .model import CHARGE_TOLERANCE, MOLAR_MASS, ROUNDING, TARGET_TOLERANCE, TEN
from .program import checking, number_after, run_program
from .waters import with_target

DOSE_LINE = r"^  (Lime|Acid) .* (\S+) \w+/L \((\S+) mg/L"


def check_digits(printed, exact, error=0):
    """Checks a figure to its last digit. Before it was rounded, it may have been off by `error`."""
    half_unit = TEN ** printed.as_tuple().exponent / 2
    assert abs(printed - exact) <= half_unit + error, (printed, exact)


def check_index(output, index, error):
    if index.is_infinite():
        assert "  Saturation index  minus infinity\n" in output
    else:
        check_digits(number_after("Saturation index", output), index, error)


def check_analysis(model, output):
    ph = model.analysis["ph"]
    check_digits(number_after("pH", output), ph, ROUNDING)
    check_index(output, model.index(ph, 0), ROUNDING)

    line = re.search(r"imbalance  (\S+) eq/L \((\S+)%\), (.*)", output)
    imbalance, percent, carried = line.groups()
    gross = model.gross_charge(ph, 0, 0)
    check_digits(Decimal(percent), 100 * model.imbalance / gross, ROUNDING)
    if abs(model.imbalance) <= gross / 10**15:  # It balances to the last digit of a float.
        assert Decimal(imbalance) == 0 and carried == "so there is no inert ion"
    else:
        assert abs(Decimal(imbalance) - model.imbalance) <= abs(model.imbalance) / 10**6
        assert carried == f"carried as an inert {'anion' if model.imbalance > 0 else 'cation'}"


def printed_doses(model, output):
    """Returns the doses that are given or refused, after checking their sizes and masses."""
    needed = model.needed()
    calcium = model.analysis["calcium_mol_per_l"] + max(needed["Lime"], 0)
    charges = model.gross_charge(model.analysis["ph"], 0, 0)
    charges += model.gross_charge(model.target["ph"], needed["Lime"], 0)
    share = ROUNDING * Decimal("1.2")  # A dose that's dropped as rounding was itself rounded.
    error = {"Lime": share * calcium, "Acid": share * charges}

    doses = {}
    for name, dose, mass in re.findall(DOSE_LINE, output, re.M):
        doses[name] = Decimal(dose)
        check_digits(doses[name], needed[name], error[name])
        check_digits(Decimal(mass), needed[name] * MOLAR_MASS[name], error[name] * MOLAR_MASS[name])
    return doses


def check_targets_reached(model, lime, acid):
    assert lime >= 0 and acid >= 0
    ph, index = model.forward(lime, acid)
    assert abs(ph - model.target["ph"]) <= TARGET_TOLERANCE, ph
    assert abs(index - model.target["saturation_index"]) <= TARGET_TOLERANCE, index
    if model.is_exactly_reachable():
        assert abs(model.net_charge(model.target["ph"], lime, acid)) <= CHARGE_TOLERANCE


def printed_nearest_doses(model, output):
    """Returns the doses for targets that none meet exactly, after checking their masses."""
    doses = {}
    for name, dose, mass in re.findall(DOSE_LINE, output, re.M):
        doses[name] = Decimal(dose)
        exact_mass = doses[name] * MOLAR_MASS[name]
        check_digits(Decimal(mass), exact_mass, ROUNDING * exact_mass)
    assert (max if model.is_already_within_reach() else min)(doses.values()) == 0
    return doses


def check_doses(model, output):
    read_doses = printed_doses if model.is_exactly_reachable() else printed_nearest_doses
    doses = read_doses(model, output)
    check_targets_reached(model, doses["Lime"], doses["Acid"])
    check_treated_water(model, output, model.target["ph"], doses["Lime"], doses["Acid"])


def check_treated_water(model, output, expected_ph, lime, acid):
    # H+ is printed with more digits than the pH, so it says where to compare the other species.
    ph = -(number_after("H+", output) * model.gamma["hydrogen"]).log10()
    assert abs(ph - expected_ph) <= TARGET_TOLERANCE, ph
    check_digits(number_after("pH", output), ph, 10 * ROUNDING)
    check_index(output, model.index(ph, lime), 10 * ROUNDING)

    rounding = 20 * ROUNDING * model.buffer(ph)  # That pH is only as sure as the digits of H+.
    assert abs(model.net_charge(ph, lime, acid)) <= CHARGE_TOLERANCE + rounding

    ions = model.ions(ph, lime, acid)
    for label, (_, amount) in ions.items():
        check_digits(number_after(label, output), amount, 20 * ROUNDING * amount)
    inert = number_after("Inert ion's charge", output)
    check_digits(inert, -model.imbalance, ROUNDING * model.gross_charge(model.analysis["ph"], 0, 0))

    # The printed ions balance too, as far as their 13 digits can show, and add up to the totals.
    terms = [inert] + [z * number_after(label, output) for label, (z, _) in ions.items()]
    error = Decimal("6e-13") * sum(map(abs, terms))
    assert abs(sum(terms)) <= error
    check_digits(number_after("Positive charge", output), sum(t for t in terms if t > 0), error)
    check_digits(number_after("Negative charge", output), sum(-t for t in terms if t < 0), error)
    assert abs(number_after("Net charge", output)) <= min(error, CHARGE_TOLERANCE)


def check_refusal(model, output):
    """Returns the obstacles."""
    if model.analysis["total_carbonate_mol_per_l"] == 0:
        assert re.findall(r"(\w+) is \w+ obstacle", output) == ["Carbonate"]
        return ["Carbonate"]
    assert not model.is_within_reach()
    obstacles = re.findall(r"(\w+) is an obstacle", output)
    assert obstacles == [name for name, dose in model.needed().items() if dose < 0]
    assert obstacles == list(printed_doses(model, output))
    return obstacles


def check_way_out(problem, model, output):
    """Checks that each pair is right and gets doses, or is left out because it wouldn't get any."""
    ph, index = model.target["ph"], model.target["saturation_index"]
    lines = ""
    for form, pair in [
        ("  At pH {0}, the lowest index is {1}\n", (ph, model.lowest_index(ph))),
        ("  At index {1}, the highest pH is {0}\n", (model.highest_ph(index), index)),
    ]:
        figures = [f"{round(figure, 6) + 0:.6f}" for figure in pair]
        copied = run_program(with_target(problem, *map(float, figures)))
        assert copied.returncode in {0, 3}, figures
        if copied.returncode == 0:
            lines += form.format(*figures)
    assert output.partition("\n\n")[2] == (lines and f"What can be reached\n{lines}"), lines


def check_beyond_precision(model):
    """Checks that floats really couldn't confirm the doses. A refusal needs no such precision."""
    needed = model.needed()
    assert min(needed.values()) >= 0, needed
    check_too_extreme(model, model.target["ph"], needed["Lime"], needed["Acid"])


def check_too_extreme(model, ph, lime, acid):
    # With 16 digits, a balance of 1e-10 eq/L can't be seen in thousands of equivalents, and nor can
    # a pH to 1e-6 where the charges are ten million times the buffer.
    charges = model.gross_charge(ph, lime, acid) + abs(model.imbalance)
    assert charges >= 5000 or charges / model.buffer(ph) >= 10**7, (charges, model.buffer(ph))


def check_warnings(model, run, lime=None):
    """Pass the lime in mol/L if the report doesn't give it in those units."""
    amounts = "calcium_mol_per_l", "total_carbonate_mol_per_l"
    names = [
        *(name for name in amounts if model.analysis[name] > Decimal("0.05")),
        *(f"p{name}" for name, k in model.k.items() if k > Decimal("0.1")),
        *(f"activity_coefficients.{name}" for name, gamma in model.gamma.items() if gamma > 2),
    ]
    if run.stdout and abs(model.imbalance) * 10 > model.gross_charge(model.analysis["ph"], 0, 0):
        names.append("imbalance")
    if run.returncode == 0 and (lime or number_after("Lime", run.stdout)) > Decimal("0.002"):
        names.append("activity coefficients may no longer hold")

    lines = run.stderr.splitlines()
    assert len(lines) == len(names) + (run.returncode == 3), names
    for line, name in zip(lines, names):
        assert line.startswith("limedose: warning: ") and name in line, names


def check_numbers(problem):
    """Returns what the program answered, after checking that it's right."""
    with checking(problem) as (model, run):
        check_warnings(model, run)
        analysis, _, answer = run.stdout.partition("\n\n")
        check_analysis(model, analysis)
        if run.returncode == 3:
            assert answer == ""
            check_beyond_precision(model)
            return "beyond precision"
        if run.returncode == 0:
            check_doses(model, answer)
            return "reached"
        assert run.returncode == 1
        obstacles = check_refusal(model, answer)
        if obstacles == ["Carbonate"]:
            assert "What can be reached" not in answer
        else:
            check_way_out(problem, model, answer)
        return " and ".join(obstacles)
