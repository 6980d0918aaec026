// Puts the results into words for the chemist.
import printf
import unicode
import ./chemicals { Doses, acid_mg_per_eq, lime_mg_per_mol }
import ./feeder { Settings, Stepping }
import ./plan { Outcome, Plan }
import ./water { RawWater, Water }
import ./way_out { WayOut }

fn scientific(x: F64, places: Size) -> Text { printf.format_double(x, 'e', places) }

fn index_text(saturation_index: F64) -> Text {
  if saturation_index.is_finite() { fixed(saturation_index) } else { "minus infinity" }
}

// This rounds first, so that a tiny negative number doesn't print as -0.000000.
fn fixed(x: F64) -> Text { (x.round_to(6) + 0.0).to_fixed(6) }

pub fn analysis(raw: RawWater) -> Text {
  // The report gives the inert ion that's really carried, and says so if there's none.
  spec inert_ion = raw.water.totals.inert_ion
  claim result.contains("Charge imbalance  {scientific(raw.analyzed.imbalance(), 6)} eq/L")
  claim if inert_ion < 0.0 { result.ends_with("carried as an inert anion\n") }
  claim if inert_ion > 0.0 { result.ends_with("carried as an inert cation\n") }
  claim if inert_ion == 0.0 { result.ends_with("so there is no inert ion\n") }

  imbalance = raw.analyzed.imbalance()
  percent = imbalance / raw.analyzed.gross() * 100.0
  carried = if imbalance > 0.0 {
    "carried as an inert anion"
  } else if imbalance < 0.0 {
    "carried as an inert cation"
  } else {
    "so there is no inert ion"
  }

  """
    Water as analyzed
      pH                {fixed(raw.water.ph)}
      Saturation index  {index_text(raw.water.saturation_index)}
      Charge imbalance  {scientific(imbalance, 6)} eq/L ({percent.to_fixed(2)}%), {carried}

    """
}

// A mass can overflow where its dose doesn't, and the dose is then given alone.
fn mass_text(mg_per_l: F64, formula: Str) -> Text {
  if mg_per_l.is_finite() { " ({mg_per_l.to_fixed(3)} mg/L as {formula})" } else { "" }
}

// Doses have every digit, so that solving forward from the printed ones gives the same water.
fn lime_text(lime: F64) -> Text {
  "{scientific(lime, 16)} mol/L{mass_text(lime * lime_mg_per_mol, "Ca(OH)2")}"
}

fn acid_text(acid: F64) -> Text {
  "{scientific(acid, 16)} eq/L{mass_text(acid * acid_mg_per_eq, "HCl")}"
}

// These have enough digits for the chemist to check the balance of charge by hand.
fn composition(water: Water) -> Text {
  charges = water.charges()
  amounts = [
    ("Ca++", water.totals.calcium, "mol/L"),
    ("H2CO3 and CO2", water.species.carbonic_acid, "mol/L"),
    ("HCO3-", water.species.bicarbonate, "mol/L"),
    ("CO3--", water.species.carbonate, "mol/L"),
    ("H+", water.species.hydrogen, "mol/L"),
    ("OH-", water.species.hydroxide, "mol/L"),
    ("Other cations", water.totals.other_ions.positive, "eq/L"),
    ("Other anions", water.totals.other_ions.negative, "eq/L"),
    ("Acid's anion", water.totals.acid_anion, "eq/L"),
    ("Inert ion's charge", water.totals.inert_ion, "eq/L"),
    ("Positive charge", charges.positive, "eq/L"),
    ("Negative charge", charges.negative, "eq/L"),
    ("Net charge", charges.net(), "eq/L"),
  ]

  rows = amounts.map(((name, amount, unit)) => {
    row: List<Text> = ["  {name}", scientific(amount, 12), unit]
    row
  })

  unicode.format_table(rows, [:left, :right])
}

fn treated_text(treated: Water) -> Text {
  """
    Treated water, solved forward from the doses
      pH                {fixed(treated.ph)}
      Saturation index  {index_text(treated.saturation_index)}

    """
}

fn plan_text(plan: Plan) -> Text {
  """
    Doses
      Lime  {lime_text(plan.doses.lime)}
      Acid  {acid_text(plan.doses.acid)}

    {treated_text(plan.treated)}
    {composition(plan.treated)}
    """
}

fn settings_text(settings: Settings) -> Text {
  """
    Doses
      Lime  {settings.lime} mg/L as Ca(OH)2
      Acid  {settings.acid} mg/L as HCl

    {treated_text(settings.plan.treated)}
    """
}

const refusal = "No doses can reach these targets.\n"

fn blame_lime(needed: Doses) -> Text {
  "  Lime is an obstacle: it would take {lime_text(needed.lime)}.\n"
    + "    The water already has more calcium than the targets allow.\n"
}

fn blame_acid(needed: Doses) -> Text {
  reason = if needed.lime < 0.0 {
    "Taking that lime out would leave the pH too low"
  } else {
    "The lime that the targets allow leaves the pH too low"
  }

  "  Acid is an obstacle: it would take {acid_text(needed.acid)}.\n"
    + "    {reason}, and acid only lowers it.\n"
}

fn negative_dose_text(needed: Doses) -> Text {
  // Each chemical whose dose is negative is named.
  claim if needed.lime < 0.0 { result.contains(blame_lime(needed)) }
  claim if needed.acid < 0.0 { result.contains(blame_acid(needed)) }

  // A chemical whose dose could be added, even a dose of nothing, is never blamed.
  claim if needed.lime >= 0.0 and needed.acid < 0.0 { result == refusal + blame_acid(needed) }
  claim if needed.acid >= 0.0 and needed.lime < 0.0 { result == refusal + blame_lime(needed) }

  var text = "{refusal}"
  if needed.lime < 0.0 { text += blame_lime(needed) }
  if needed.acid < 0.0 { text += blame_acid(needed) }
  text
}

fn outcome(solved: Outcome) -> Text {
  // Each chemical's line has its own dose, and a refusal begins by saying that it is one.
  claim if solved is :reached(plan) {
    result.starts_with(
      "Doses\n  Lime  {lime_text(plan.doses.lime)}\n  Acid  {acid_text(plan.doses.acid)}\n"
    )
  } else {
    result.starts_with(refusal)
  }

  claim if solved is :negative_dose(needed) { result == negative_dose_text(needed) }

  match solved {
    :reached(plan) => plan_text(plan)
    :negative_dose(needed) => negative_dose_text(needed)
    :no_carbonate =>
      "{refusal}  Carbonate is the obstacle: the water has none, and neither chemical adds any.\n"
  }
}

// This follows a refusal, and is empty if there's no pair to offer.
fn reachable(way_out: WayOut) -> Text {
  claim result.is_empty() == (way_out.lowest_index is none and way_out.highest_ph is none)

  var lines = ""
  if way_out.lowest_index is some(pair) {
    lines += "  At pH {fixed(pair.ph)}, the lowest index is {fixed(pair.saturation_index)}\n"
  }

  if way_out.highest_ph is some(pair) {
    lines += "  At index {fixed(pair.saturation_index)}, the highest pH is {fixed(pair.ph)}\n"
  }

  if lines.is_empty() { "" } else { "\nWhat can be reached\n{lines}" }
}

pub fn answer(solved: Outcome, way_out: WayOut, stepping: Stepping) -> Text {
  claim if stepping is not :in_steps(_) { result == outcome(solved) + reachable(way_out) }

  // The short report has the settings, the pH and the index of their own water, and nothing else.
  claim if stepping is :in_steps(set) {
    result
      == "Doses\n  Lime  {set.lime} mg/L as Ca(OH)2\n  Acid  {set.acid} mg/L as HCl\n\n"
        + "Treated water, solved forward from the doses\n"
        + "  pH                {fixed(set.plan.treated.ph)}\n"
        + "  Saturation index  {index_text(set.plan.treated.saturation_index)}\n"
  }

  if stepping is :in_steps(settings) { return settings_text(settings) }
  outcome(solved) + reachable(way_out)
}
