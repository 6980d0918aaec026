test "only a chemical whose dose is below 0 is blamed" {
  doses = [-1e-3, -5e-324, -0.0, 0.0, 5e-324, 1e-3]
  (lime, acid) = (each(0..doses.size), each(0..doses.size))
  text = outcome(:negative_dose(needed: Doses { lime: doses[lime], acid: doses[acid] }))

  (blames_lime, blames_acid) = (lime < 2, acid < 2)
  expect text.contains("Lime is an obstacle") == blames_lime
  expect text.contains("Acid is an obstacle") == blames_acid
  expect text.contains("Taking that lime out") == (blames_lime and blames_acid)
}

test fixed {
  -0.0    => "0.000000"
  -1e-15  => "0.000000"
  -4.9e-7 => "0.000000"
  -5.1e-7 => "-0.000001"
  5.1e-7  => "0.000001"
}
