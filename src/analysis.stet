// A water analysis, as the chemist gives it.
import ./equilibrium { Finite }

pub type Amount = F64 where 0.0 <= it <= F64.max_value(), "must be a finite number, 0 or more"

// An ion that takes part in no reaction. Its name has no effect on the chemistry.
pub data Ion { name: Text, charge: Int, mol_per_l: Amount }

pub data Analysis {
  ph: Finite,
  calcium_mol_per_l: Amount,
  total_carbonate_mol_per_l: Amount,
  other_ions: List<Ion>,
}
