"""A model of the chemistry, in decimal arithmetic of many digits.

It's written from the spec and works in activities, with none of the program's shortcuts.
"""
import json
from decimal import MAX_EMAX, MIN_EMIN, Context, Decimal, setcontext

setcontext(Context(prec=60, Emin=MIN_EMIN, Emax=MAX_EMAX))
TEN = Decimal(10)
INFINITY = Decimal("Infinity")
TARGET_TOLERANCE = Decimal("1e-6")
REACH = Decimal("5e-7")  # Targets that some doses come this close to are never refused.
CHARGE_TOLERANCE = Decimal("1e-10")
ROUNDING = Decimal("1e-13")  # of the amounts that a figure is worked out from

# The molar masses of Ca(OH)2 and HCl in mg, to the nearest one, from the atomic weights.
H, O, CL, CA = map(Decimal, ["1007.94", "15999.4", "35453", "40078"])
MOLAR_MASS = {"Lime": round(CA + 2 * (O + H)), "Acid": round(H + CL)}


class Model:
    def __init__(self, problem):
        # The numbers are the decimals that the program is given, and not the floats behind them.
        problem = json.loads(json.dumps(problem), parse_float=Decimal, parse_int=Decimal)
        self.analysis, self.target = problem["analysis"], problem["target"]
        self.gamma = problem["activity_coefficients"]
        self.k = {name[1:]: TEN**-pk for name, pk in problem["constants"].items()}
        others = [ion["charge"] * ion["mol_per_l"] for ion in self.analysis["other_ions"]]
        self.cations = sum(charge for charge in others if charge > 0)
        self.anions = sum(-charge for charge in others if charge < 0)
        self.imbalance = self.charge_of_ions(self.analysis["ph"], 0, 0)

    def species(self, ph):
        return self.species_at_activity(TEN**-ph)

    def species_at_activity(self, h):
        relative = {
            "carbonic_acid": 1 / self.gamma["carbonic_acid"],
            "bicarbonate": self.k["k1"] / h / self.gamma["bicarbonate"],
            "carbonate": self.k["k1"] * self.k["k2"] / h / h / self.gamma["carbonate"],
        }
        scale = self.analysis["total_carbonate_mol_per_l"] / sum(relative.values())
        return {
            "hydrogen": h / self.gamma["hydrogen"],
            "hydroxide": self.k["kw"] / h / self.gamma["hydroxide"],
            **{name: scale * share for name, share in relative.items()},
        }

    def ions(self, ph, lime, acid):
        """Returns each ion's charge and amount, by its label in the report."""
        s = self.species(ph)
        return {
            "Ca++": (2, self.analysis["calcium_mol_per_l"] + lime),
            "H2CO3 and CO2": (0, s["carbonic_acid"]),
            "HCO3-": (-1, s["bicarbonate"]),
            "CO3--": (-2, s["carbonate"]),
            "H+": (1, s["hydrogen"]),
            "OH-": (-1, s["hydroxide"]),
            "Other cations": (1, self.cations),
            "Other anions": (-1, self.anions),
            "Acid's anion": (-1, acid),
        }

    def charge_of_ions(self, ph, lime, acid):
        """Returns the net charge without the inert ion."""
        return sum(z * amount for z, amount in self.ions(ph, lime, acid).values())

    def net_charge(self, ph, lime, acid):
        return self.charge_of_ions(ph, lime, acid) - self.imbalance

    def gross_charge(self, ph, lime, acid):
        """Returns the sum of the charges without their signs, apart from the inert ion's."""
        return sum(abs(z * amount) for z, amount in self.ions(ph, lime, acid).values())

    def buffer(self, ph):
        """Returns the equivalents that it takes to move the pH, for each unit that it moves."""
        step = Decimal("1e-20")
        return (self.net_charge(ph, 0, 0) - self.net_charge(ph + step, 0, 0)) / step

    def index(self, ph, lime):
        calcium = self.analysis["calcium_mol_per_l"] + lime
        return (calcium * self.saturation_ratio_per_calcium(ph)).log10()

    def saturation_ratio_per_calcium(self, ph):
        carbonate = self.gamma["carbonate"] * self.species(ph)["carbonate"]
        return self.gamma["calcium"] * carbonate / self.k["ksp"]

    def forward(self, lime, acid):
        """Returns the pH and the saturation index that the doses give."""
        low, high = Decimal(-400), Decimal(400)
        while high - low > Decimal("1e-12"):
            ph = (low + high) / 2
            low, high = (ph, high) if self.net_charge(ph, lime, acid) > 0 else (low, ph)
        return ph, self.index(ph, lime)

    def needed(self, ph_offset=0, index_offset=0):
        """Returns the doses that reach the targets exactly, which may be negative."""
        ph, index = self.target["ph"] + ph_offset, self.target["saturation_index"] + index_offset
        calcium = TEN**index / self.saturation_ratio_per_calcium(ph)
        lime = calcium - self.analysis["calcium_mol_per_l"]
        return {"Lime": lime, "Acid": self.net_charge(ph, lime, 0)}

    def least_lime(self, ph):
        """Returns the least lime that holds the water at this pH with no negative dose of acid."""
        return max(-self.net_charge(ph, 0, 0) / 2, 0)

    def lowest_index(self, ph):
        return self.index(ph, self.least_lime(ph))

    def highest_ph(self, index):
        low, high = Decimal(-400), Decimal(400)
        while high - low > Decimal("1e-12"):
            ph = (low + high) / 2
            low, high = (ph, high) if self.lowest_index(ph) <= index else (low, ph)
        return ph

    def is_exactly_reachable(self):
        return min(self.needed().values()) >= 0

    def is_within_reach(self):
        offsets = [-REACH, 0, REACH]
        return any(min(self.needed(a, b).values()) >= 0 for a in offsets for b in offsets)

    def is_already_within_reach(self):
        ph, index = self.analysis["ph"], self.index(self.analysis["ph"], 0)
        misses = ph - self.target["ph"], index - self.target["saturation_index"]
        return max(map(abs, misses)) <= REACH


def ends(target):
    if isinstance(target, dict):
        return target.get("min", -INFINITY), target.get("max", INFINITY)
    return target, target
