// What the command's tests expect it to print.
import server/scenarios { CommandResult }

// ---- Reports ----

pub const example_report: [u8] = embed "../examples/soft-water.txt"

pub const analysis_section = """
  Water as analyzed
    pH                7.200000
    Saturation index  -1.147024
    Charge imbalance  3.951258e-05 eq/L (1.18%), carried as an inert anion

  """

pub const no_lime = "  Lime  0.0000000000000000e+00 mol/L (0.000 mg/L as Ca(OH)2)\n"
pub const no_acid = "  Acid  0.0000000000000000e+00 eq/L (0.000 mg/L as HCl)\n"

pub fn treated_section(ph: F64, index: F64) -> Text {
  """

    Treated water, solved forward from the doses
      pH                {ph.to_fixed(6)}
      Saturation index  {index.to_fixed(6)}

    """
}

pub fn short_report(lime: Str, acid: Str, ph: F64, index: F64) -> Text {
  "\nDoses\n  Lime  {lime} mg/L as Ca(OH)2\n  Acid  {acid} mg/L as HCl\n{treated_section(ph, index)}"
}

// Each pair is a pH and an index.
pub fn way_out_section(lowest: (F64, F64), highest: (F64, F64)) -> Text {
  """

    What can be reached
      At pH {lowest.0.to_fixed(6)}, the lowest index is {lowest.1.to_fixed(6)}
      At index {highest.1.to_fixed(6)}, the highest pH is {highest.0.to_fixed(6)}

    """
}

pub fn refused_with(reasons: Str, way_out: Str) -> CommandResult {
  stdout = "{analysis_section}\nNo doses can reach these targets.\n{reasons}\n{way_out}"
  CommandResult { exit_code: 1, stdout }
}

// ---- Standard error ----

pub const beyond_precision =
  "limedose: the numbers are too extreme to solve accurately. Check the targets and units\n"

pub const calcium_warning =
  "limedose: warning: calcium_mol_per_l is above 0.05. Check that it's in mol/L, and not mmol/L\n"

pub const pk1_warning =
  "limedose: warning: pk1 is below 1. Check that it's a pK, and not the K itself\n"

pub const imbalance_warning =
  "limedose: warning: the charge imbalance is beyond 10%. Check for a missing ion or wrong units\n"

pub const lime_warning = "limedose: warning: the lime dose is above 0.002 mol/L, so the activity coefficients may no longer hold. Check them for the treated water\n"

pub const off_target_warning = "limedose: warning: --step wasn't used, since the rounded doses would miss the targets. Try a smaller step, or wider ranges\n"
