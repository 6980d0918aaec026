Water as analyzed
  pH                7.200000
  Saturation index  -1.147024
  Charge imbalance  3.951258e-05 eq/L (1.18%), carried as an inert anion

Doses
  Lime  2.3665433144081418e-04 mol/L (17.534 mg/L as Ca(OH)2)
  Acid  3.3102383798745379e-04 eq/L (12.069 mg/L as HCl)

Treated water, solved forward from the doses
  pH                8.300000
  Saturation index  0.200000

  Ca++                 6.366543314408e-04  mol/L
  H2CO3 and CO2        1.238814599463e-05  mol/L
  HCO3-                1.174568802069e-03  mol/L
  CO3--                1.304305193603e-05  mol/L
  H+                   5.275655090813e-09  mol/L
  OH-                  2.122619484009e-06  mol/L
  Other cations        9.000000000000e-04  eq/L
  Other anions         6.000000000000e-04  eq/L
  Acid's anion         3.310238379875e-04  eq/L
  Inert ion's charge  -3.951257512386e-05  eq/L
  Positive charge      2.173313938537e-03  eq/L
  Negative charge      2.173313938537e-03  eq/L
  Net charge           8.673617379884e-19  eq/L
