// Puts the results into words for the chemist.
import printf
import ./water { RawWater }

fn scientific(x: F64, places: Size) -> Text { printf.format_double(x, 'e', places) }

fn index_text(saturation_index: F64) -> Text {
  if saturation_index.is_finite() { fixed(saturation_index) } else { "minus infinity" }
}

// This rounds first, so that a tiny negative number doesn't print as -0.000000.
fn fixed(x: F64) -> Text { (x.round_to(6) + 0.0).to_fixed(6) }

pub fn analysis(raw: RawWater) -> Text {
  imbalance = raw.analyzed.net()
  percent = imbalance / raw.analyzed.gross() * 100.0
  carried = if imbalance > 0.0 {
    "carried as an inert anion"
  } else if imbalance < 0.0 {
    "carried as an inert cation"
  } else {
    "so there is no inert ion"
  }

  """
    Water as analyzed
      pH                {fixed(raw.water.ph)}
      Saturation index  {index_text(raw.water.saturation_index)}
      Charge imbalance  {scientific(imbalance, 6)} eq/L ({percent.to_fixed(2)}%), {carried}

    """
}
