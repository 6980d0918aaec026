// These tests run the real main on a simulated machine.
import server/scenarios { CommandResult, run_command, start_command }
import ./inputs { Input, band }
import ./outputs {
  analysis_section, beyond_precision, calcium_warning, example_report, imbalance_warning,
  lime_warning, no_acid, no_lime, off_target_warning, pk1_warning, refused_with, short_report,
  treated_section, way_out_section,
}

const no_other_ions = Input { sodium: "0", magnesium: "0", chloride: "0", sulfate: "0" }
const sour_water = Input { ph: "5.8", calcium: "0.0006", carbonate: "0.0064", target_index: `{}` }

fn with_tool(scene: fn()) {
  scenarios.run(main, autostart: false, files: [("water.json", Input {}.json())], scene)
}

fn run_with(input: Input) -> CommandResult { run_command("-", input.json()) }

fn run_in_steps(step: Str, input: Input) -> CommandResult {
  run_command("--step {step} -", input.json())
}

// Checks that the step changes nothing, but for one more warning at the end.
fn expect_unstepped(input: Input, step: Str, warning: Str) {
  usual = run_with(input)
  expect usual.exit_code == 0
  expect run_in_steps(step, input) == CommandResult { ..usual, stderr: usual.stderr + warning }
}

// ---- The analysis ----

test "a shortage of positive charge is carried as a cation" with scenarios {
  with_tool(() => {
    stdout = run_with(Input { sodium: "0" }).stdout
    expect stdout.contains("imbalance  -4.604874e-04 eq/L (-16.10%), carried as an inert cation\n")
  })
}

test "water with no calcium has no finite saturation index" with scenarios {
  with_tool(() => {
    expect run_with(Input { calcium: "0" }).stdout.contains("Saturation index  minus infinity\n")
  })
}

// ---- Doses for numbers ----

test "the example is reported, from a file or from standard input" with scenarios {
  with_tool(() => {
    expect run_command("water.json") == CommandResult { stdout: example_report.utf8_lossy() }
    expect run_with(Input {}) == run_command("water.json")
  })
}

test "a water's own pH and index, copied from its report, take no doses" with scenarios {
  with_tool(() => {
    run = run_with(Input { target_ph: "7.2", target_index: "-1.147024" })
    expect run.exit_code == 0 and run.stderr == ""
    expect run.stdout.starts_with(
      "{analysis_section}\nDoses\n{no_lime}{no_acid}{treated_section(7.2, -1.147024)}"
    )
  })
}

// These are what 7e-05 mol/L of lime gives, and what 1e-04 eq/L of acid gives.
test "what one chemical reaches, to six decimals, takes that chemical alone" with scenarios {
  (ph, index, doses) = each(
    (8.263884, 0.032066, "(5.187 mg/L as Ca(OH)2)\n{no_acid}"),
    (6.925151, -1.464471, "(3.646 mg/L as HCl)\n"),
  )

  with_tool(() => {
    run = run_with(Input { target_ph: "{ph}", target_index: "{index}" })
    expect run.exit_code == 0 and run.stderr == ""
    expect run.stdout.contains(doses + treated_section(ph, index))
    expect run.stdout.contains(no_lime) == (ph < 7.2)
  })
}

// ---- Doses for ranges ----

test "ranges that one chemical reaches get the least of it, and none of the other" with scenarios {
  (target_ph, target_index, doses, treated_ph, treated_index) = each(
    (`{"min": 7.5, "max": 8.5}`, `{"min": 0, "max": 0.3}`, "5.114 mg/L as Ca(OH)2", 8.232788, 0.0),
    ("8.3", `{}`, "5.271 mg/L as Ca(OH)2", 8.3, 0.069249),
    (`{}`, `{"max": -1.5}`, "4.133 mg/L as HCl", 6.895668, -1.5),
  )

  with_tool(() => {
    run = run_with(Input { target_ph, target_index })
    expect run.exit_code == 0 and run.stderr == "" and run.stdout.contains("({doses})\n")
    expect run.stdout.contains(if treated_ph > 7.2 { no_acid } else { no_lime })
    expect run.stdout.contains(treated_section(treated_ph, treated_index))
  })
}

test "acid alone gets the whole long report" with scenarios {
  report = """
    Doses
      Lime  0.0000000000000000e+00 mol/L (0.000 mg/L as Ca(OH)2)
      Acid  6.8463722417743192e-05 eq/L (2.496 mg/L as HCl)

    Treated water, solved forward from the doses
      pH                7.000000
      Saturation index  -1.375684

      Ca++                 4.000000000000e-04  mol/L
      H2CO3 and CO2        2.085289093161e-04  mol/L
      HCO3-                9.909195987302e-04  mol/L
      CO3--                5.514919536777e-07  mol/L
      H+                   1.052631578947e-07  mol/L
      OH-                  1.063829787234e-07  mol/L
      Other cations        9.000000000000e-04  eq/L
      Other anions         6.000000000000e-04  eq/L
      Acid's anion         6.846372241774e-05  eq/L
      Inert ion's charge  -3.951257512386e-05  eq/L
      Positive charge      1.700105263158e-03  eq/L
      Negative charge      1.700105263158e-03  eq/L
      Net charge           2.168404344971e-19  eq/L

    """

  with_tool(() => {
    expect run_with(Input { target_ph: `{"min": 6.5, "max": 7}`, target_index: `{"max": 0}` })
      == CommandResult { stdout: "{analysis_section}\n{report}" }
  })
}

test "water that's inside both ranges, at the end of one, takes no doses" with scenarios {
  with_tool(() => {
    run = run_with(Input { target_ph: `{"min": 7.2}`, target_index: `{"max": 0}` })
    expect run.exit_code == 0 and run.stderr == ""
    expect run == run_with(Input { target_ph: "7.2", target_index: "-1.147024" })
  })
}

test "ranges that take both chemicals get the report and warnings of a corner" with scenarios {
  with_tool(() => {
    input = Input {
      target_ph: `{"min": 7.5, "max": 8.3}`,
      target_index: `{"min": 0.2, "max": 0.5}`,
    }

    expect run_with(input) == CommandResult { stdout: example_report.utf8_lossy() }
    expect run_with(Input { target_ph: `{"max": 7.5}`, target_index: `{"min": 0.2}` })
      == run_with(Input { target_ph: "7.5", target_index: "0.2" })
  })
}

test "ranges that no doses land in get the answer for the other corner" with scenarios {
  (ph, index, exit_code) = each((8.3, 0.0, 1), (7.0, -1.4, 1), (8.263884, 0.032066, 0))
  with_tool(() => {
    run = run_with(Input {
      target_ph: "\{\"min\": {ph}, \"max\": 9}",
      target_index: "\{\"max\": {index}}",
    })

    expect run.exit_code == exit_code
      and run == run_with(Input { target_ph: "{ph}", target_index: "{index}" })
  })
}

test "water with no carbonate is only refused if the index has a min" with scenarios {
  (target_index, exit_code, text) = each(
    (
      `{"min": 0}`,
      1,
      "Carbonate is the obstacle: the water has none, and neither chemical adds any.",
    ),
    (`{"max": 0}`, 0, "  pH                7.500000\n  Saturation index  minus infinity"),
  )

  with_tool(() => {
    run = run_with(Input { ..band, carbonate: "0", target_index })
    expect run.exit_code == exit_code and run.stdout.contains("{text}\n")
  })
}

// ---- Refusals ----

test "a refusal names lime alone" with scenarios {
  with_tool(() => {
    expect run_with(Input { target_ph: "7", target_index: "-1.4" }) == refused_with(
      [
        "  Lime is an obstacle: it would take -2.1780652290916971e-05 mol/L (-1.614 mg/L as Ca(OH)2).",
        "    The water already has more calcium than the targets allow.",
      ].join("\n"),
      way_out_section((7.0, -1.375684), (6.979337, -1.4)),
    )
  })
}

test "a refusal names acid alone" with scenarios {
  with_tool(() => {
    expect run_with(Input { target_ph: "8.3", target_index: "0" }) == refused_with(
      [
        "  Acid is an obstacle: it would take -1.3888137225875538e-04 eq/L (-5.064 mg/L as HCl).",
        "    The lime that the targets allow leaves the pH too low, and acid only lowers it.",
      ].join("\n"),
      way_out_section((8.3, 0.069249), (8.232788, 0.0)),
    )
  })
}

test "a refusal names both chemicals" with scenarios {
  with_tool(() => {
    expect run_with(Input { target_ph: "9", target_index: "-1" }) == refused_with(
      [
        "  Lime is an obstacle: it would take -3.9170172876874673e-04 mol/L (-29.022 mg/L as Ca(OH)2).",
        "    The water already has more calcium than the targets allow.",
        "  Acid is an obstacle: it would take -9.9430454391412695e-04 eq/L (-36.253 mg/L as HCl).",
        "    Taking that lime out would leave the pH too low, and acid only lowers it.",
      ].join("\n"),
      way_out_section((9.0, 0.784691), (7.318376, -1.0)),
    )
  })
}

test "an index that's 6e-6 below the water's own is refused" with scenarios {
  with_tool(() => {
    expect run_with(Input { target_ph: "7.2", target_index: "-1.14703" }) == refused_with(
      [
        "  Lime is an obstacle: it would take -5.5509594210686325e-09 mol/L (-0.000 mg/L as Ca(OH)2).",
        "    The water already has more calcium than the targets allow.",
        "  Acid is an obstacle: it would take -1.1101918842137265e-08 eq/L (-0.000 mg/L as HCl).",
        "    Taking that lime out would leave the pH too low, and acid only lowers it.",
      ].join("\n"),
      way_out_section((7.2, -1.147024), (7.199995, -1.14703)),
    )
  })
}

// At this index, the example's own calcium is just what a pH of 8.3 takes.
test "a refusal doesn't name lime when it takes exactly none" with scenarios {
  with_tool(() => {
    input = Input { target_ph: "8.3", target_index: "-0.0018437067931666156" }
    expect run_with(input) == refused_with(
      [
        "  Acid is an obstacle: it would take -1.4228482489417934e-04 eq/L (-5.188 mg/L as HCl).",
        "    The lime that the targets allow leaves the pH too low, and acid only lowers it.",
      ].join("\n"),
      way_out_section((8.3, 0.069249), (8.231001, -0.001844)),
    )
  })
}

test "a refusal of ranges offers pairs from their corner, and each gets doses" with scenarios {
  (ph, index) = each((7.5, 0.594432), (7.228171, 0.3))
  with_tool(() => {
    hard_water = Input { ..band, ph: "7.8", calcium: "0.0025", carbonate: "0.005" }
    run = run_with(hard_water)
    expect run.exit_code == 1
    expect run.stdout.contains("it would take -1.2308639794478948e-03 mol/L (-91.198 mg/L")
    expect run.stdout.contains("it would take -2.3020536994773910e-03 eq/L (-83.935 mg/L")
    expect run.stdout.ends_with("lowers it.\n" + way_out_section((7.5, 0.594432), (7.228171, 0.3)))

    copied = run_with(Input { ..hard_water, target_ph: "{ph}", target_index: "{index}" })
    expect copied.exit_code == 0 and copied.stdout.contains(treated_section(ph, index))
  })
}

test "a refusal leaves out a mass that's too large for a float" with scenarios {
  with_tool(() => {
    run = run_with(Input { calcium: "1e305" })
    expect run.exit_code == 1
    expect run.stdout.contains("Lime is an obstacle: it would take -9.9999999999999994e+304 mol/L.")
    expect run.stdout.contains("Acid is an obstacle: it would take -1.9999999999999999e+305 eq/L.")
    expect run.stdout.ends_with("and acid only lowers it.\n")  // Nor can anything be reached.
  })
}

test "a refusal names missing carbonate" with scenarios {
  with_tool(() => {
    run = run_with(Input { carbonate: "0" })
    expect run.exit_code == 1 and run.stdout.contains("\n  Carbonate is the obstacle: ")
    expect run.stdout.ends_with("neither chemical adds any.\n")
  })
}

// ---- Errors, which exit with 2 to 4 ----

test "bad input exits with 2, and says what's wrong" with scenarios {
  with_tool(() => {
    expect run_command("x")
      == CommandResult { exit_code: 2, stderr: "limedose: \"x\": no such file or folder\n" }
    expect run_with(Input { calcium: "-1" }) == CommandResult {
      exit_code: 2,
      stderr: "limedose: invalid input: \"analysis.calcium_mol_per_l\": must be a finite number, 0 or more\n",
    }

    expect run_command("").exit_code == 2
  })
}

test "a bad range exits with 2, prints no report and names its target" with scenarios {
  range = each(
    `{"min": 0.3, "max": 0}`,
    `{"low": 7.5, "max": 8.5}`,
    `{"min": 1, "min": 2}`,
    `{"min": null}`,
    `{"min": "7"}`,
    `{"min": "-Infinity"}`,
    `{"max": "NaN"}`,
    `{"max": 1e999}`,
    "[7, 9]",
  )

  (target_ph, target_index, name) = each((range, `{}`, "ph"), (`{}`, range, "saturation_index"))
  with_tool(() => {
    run = run_with(Input { target_ph, target_index })
    expect run.exit_code == 2 and run.stdout == ""
    expect run.stderr.starts_with("limedose: invalid input: \"target.{name}")
  })
}

test "calcium among the other ions exits with 2, and says where it goes" with scenarios {
  with_tool(() => {
    extra_ion = `{"name": "Calcium", "charge": 2, "mol_per_l": 0.0004}`
    expect run_with(Input { calcium: "0", extra_ion }) == CommandResult {
      exit_code: 2,
      stderr: "limedose: invalid input: take Calcium out of other_ions, since calcium_mol_per_l counts it\n",
    }
  })
}

test "a constant that's too extreme exits with 3" with scenarios {
  with_tool(() => {
    expect run_with(Input { pk1: "635" })
      == CommandResult { exit_code: 3, stderr: beyond_precision }
  })
}

test "a target that's too extreme exits with 3, and gives no doses" with scenarios {
  with_tool(() => {
    expect run_with(Input { target_ph: "8", target_index: "30" })
      == CommandResult { exit_code: 3, stdout: analysis_section, stderr: beyond_precision }
  })
}

// Each pair of changes cancels out, so the right doses are still the example's.
test "numbers that a float holds too coarsely give no doses" with scenarios {
  input = each(
    Input { pksp: "1000000000000008.48", target_index: "1000000000000000.2" },
    Input { pksp: "329.48", calcium_coefficient: "0.8e-321" },
  )

  with_tool(() => {
    expect run_with(input) == CommandResult { exit_code: 3, stderr: beyond_precision }
  })
}

test "calcium that a float holds too coarsely gives no index" with scenarios {
  with_tool(() => {
    expect run_with(Input { calcium: "4e-323" })
      == CommandResult { exit_code: 3, stderr: beyond_precision }
  })
}

test "lost output exits with 4" with scenarios {
  with_tool(() => {
    process = start_command("water.json")
    process.close_output()
    expect process.wait_for_exit(1m) == 4
  })
}

// ---- Warnings ----

test "a K that's typed for a pK is solved as written, with a warning" with scenarios {
  with_tool(() => {
    run = run_with(Input { pk1: "4.47e-07" })
    expect run.exit_code == 0 and run.stderr == pk1_warning
    expect run.stdout.contains("Lime  2.3008186203829804e-04 mol/L")
    expect run.stdout.contains("Acid  4.4602694357867795e-04 eq/L")
  })
}

test "amounts in mmol/L are refused as written, with a warning for each field" with scenarios {
  with_tool(() => {
    run = run_with(Input {
      calcium: "0.4",
      carbonate: "1.2",
      sodium: "0.5",
      magnesium: "0.2",
      chloride: "0.3",
      sulfate: "0.15",
    })

    expect run.exit_code == 1 and run.stdout.contains("it would take -3.9999936334566860e-01 mol/L")
    expect run.stdout.ends_with(way_out_section((8.3, 6.06832), (4.410474, 0.2)))
    expect run.stderr == calcium_warning + calcium_warning.replace("calcium", "total_carbonate")
  })
}

test "a coefficient that's a percentage is refused as written, with a warning" with scenarios {
  with_tool(() => {
    run = run_with(Input { calcium_coefficient: "80" })
    expect run.exit_code == 1 and run.stdout.contains("it would take -3.9363345668559185e-04 mol/L")
    expect run.stdout.ends_with(way_out_section((8.3, 2.069249), (6.657785, 0.2)))
    expect run.stderr
      == "limedose: warning: activity_coefficients.calcium is above 2. Check that it isn't a percentage\n"
  })
}

test "a large imbalance gets a warning, and the same doses" with scenarios {
  with_tool(() => {
    run = run_with(Input { chloride: "0.003" })
    expect run.exit_code == 0 and run.stderr == imbalance_warning
    expect run.stdout.contains("(-43.90%)") and run.stdout.contains("2.3665433144081418e-04 mol/L")
  })
}

test "an imbalance that's shown as 10.00% gets a warning if it's more" with scenarios {
  (sodium, stderr) = each(("0.0008294", ""), ("0.0008296", imbalance_warning))
  with_tool(() => {
    run = run_with(Input { sodium })
    expect run.stdout.contains("(10.00%)") and run.stderr == stderr
  })
}

test "a large dose of lime is given, with a warning" with scenarios {
  with_tool(() => {
    run = run_with(Input { target_ph: "7.5", target_index: "0.2" })
    expect run.exit_code == 0 and run.stderr == lime_warning
    expect run.stdout.contains("Lime  3.8004607284589627e-03 mol/L (281.588 mg/L as Ca(OH)2)")
  })
}

test "the warnings come in order, with doses, a refusal or exit 3" with scenarios {
  (target_index, exit_code, last) =
    each(("3", 0, lime_warning), ("-3", 1, ""), ("30", 3, beyond_precision))
  with_tool(() => {
    run = run_with(Input { calcium: "0.06", pk1: "0.5", target_index })
    expect run.exit_code == exit_code
    expect run.stderr == calcium_warning + pk1_warning + imbalance_warning + last
  })
}

test "the input's warnings come with exit 3, even before there's an analysis" with scenarios {
  with_tool(() => {
    expect run_with(Input { calcium: "0.4", pk1: "-635" })
      == CommandResult { exit_code: 3, stderr: calcium_warning + pk1_warning + beyond_precision }
  })
}

test "bad input gets no warnings" with scenarios {
  doubtful = Input { pk1: "4.47e-07" }
  input = each(
    doubtful.json().replace("sodium", "Ca"),
    Input { ..doubtful, carbonate_coefficient: "0" }.json(),
  )

  with_tool(() => {
    run = run_command("-", input)
    expect run.exit_code == 2 and run.stdout == "" and not run.stderr.contains("warning")
  })
}

// ---- Doses in steps ----

test "with a step, each dose is rounded up, in a short report" with scenarios {
  (step, input, report) = each(
    ("0.5", band, short_report("5.500", "0.000", 8.395573, 0.167383)),
    (
      "0.25",
      Input { target_ph: `{}`, target_index: `{"max": -1.5}` },
      short_report("0.000", "4.250", 6.88875, -1.508384),
    ),
    (
      "1",
      Input { target_ph: `{"min": 7.2, "max": 8.1}`, target_index: `{"min": 0, "max": 0.5}` },
      short_report("18.000", "13.000", 8.098031, 0.001398),
    ),
    (
      "2",
      Input { target_ph: `{"min": 7, "max": 9}`, target_index: `{"min": -1.5, "max": 0}` },
      short_report("0.000", "0.000", 7.2, -1.147024),
    ),
    (
      "100",
      Input { target_ph: "7.2", target_index: "-1.147024" },
      short_report("0.000", "0.000", 7.2, -1.147024),
    ),
  )

  with_tool(() => {
    expect run_in_steps(step, input) == CommandResult { stdout: analysis_section + report }
  })
}

test "the largest step is given, however far it goes into an open range" with scenarios {
  report = short_report("100.000", "0.000", 11.147994, 2.550621)
  with_tool(() => {
    expect run_in_steps("100", Input { target_ph: `{"min": 7.5}`, target_index: `{"min": 0}` })
      == CommandResult { stdout: analysis_section + report }
  })
}

test "water with no calcium gets a short report" with scenarios {
  input = Input {
    ..no_other_ions,
    calcium: "0",
    sodium: "0.0011",
    target_ph: `{"min": 7.5, "max": 9}`,
    target_index: `{"min": -0.5, "max": 0.3}`,
  }

  analysis = """
    Water as analyzed
      pH                7.200000
      Saturation index  minus infinity
      Charge imbalance  3.951258e-05 eq/L (1.83%), carried as an inert anion

    """

  with_tool(() => {
    expect run_in_steps("0.5", input)
      == CommandResult { stdout: analysis + short_report("6.000", "0.000", 8.581771, -0.415924) }
  })
}

test "water with no carbonate gets a short report" with scenarios {
  input = Input {
    ..no_other_ions,
    carbonate: "0",
    chloride: "0.00082",
    target_ph: `{"min": 7.5, "max": 8.5}`,
    target_index: `{"max": 0}`,
  }

  stdout = """
    Water as analyzed
      pH                7.200000
      Saturation index  minus infinity
      Charge imbalance  -2.010219e-05 eq/L (-1.24%), carried as an inert cation

    Doses
      Lime  0.010 mg/L as Ca(OH)2
      Acid  0.000 mg/L as HCl

    Treated water, solved forward from the doses
      pH                7.575305
      Saturation index  minus infinity

    """

  with_tool(() => {
    expect run_in_steps("0.01", input) == CommandResult { stdout }
  })
}

test "treated water that's given back, as it was printed, gets no step" with scenarios {
  with_tool(() => {
    treated = Input { ..band, ph: "8.281296", calcium: "0.0004705500682921" }
    run = run_in_steps("0.5", Input { ..treated, target_index: `{"min": 0.05, "max": 0.3}` })
    expect run.exit_code == 0 and run.stderr == ""
    expect run.stdout.ends_with(short_report("0.000", "0.000", 8.281296, 0.05))
  })
}

test "a max that's the water's own index gets no step, and one 2e-6 lower does" with scenarios {
  (target_index, report) = each(
    (`{"max": -1.147024}`, short_report("0.000", "0.000", 7.2, -1.147024)),
    (`{"max": -1.147026}`, short_report("0.000", "5.000", 6.845823, -1.560834)),
  )

  with_tool(() => {
    expect run_in_steps("5", Input { target_ph: `{}`, target_index })
      == CommandResult { stdout: analysis_section + report }
  })
}

// Rounding up misses in each case. In the last, the least lime is too little to get a warning.
test "when it takes both chemicals, other multiples of the step count too" with scenarios {
  up_to_8 = Input { ..band, target_ph: `{"min": 7.5, "max": 8}` }
  (step, input, report, stderr) = each(
    ("1", up_to_8, short_report("34.000", "29.000", 7.998939, 0.026851), ""),
    ("0.001", up_to_8, short_report("30.087", "25.146", 8.0, 0.000367), ""),
    (
      "0.5",
      Input { target_ph: `{"min": 7.5, "max": 8.3}`, target_index: `{"min": 0.2}` },
      short_report("20.000", "14.500", 8.298298, 0.220426),
      "",
    ),
    (
      "0.1",
      Input { ..band, target_ph: `{"min": 7, "max": 7.55}` },
      short_report("149.600", "144.500", 7.54999, 0.013208),
      lime_warning,
    ),
  )

  with_tool(() => {
    expect run_in_steps(step, input) == CommandResult { stdout: analysis_section + report, stderr }
  })
}

test "a step is the same however it's spelled" with scenarios {
  option = each("--step .5", "--step 0.50000", "--step 5e-1", "--step=0.5")
  with_tool(() => {
    expect run_command("- {option}", band.json()) == run_in_steps("0.5", band)
  })
}

test "a bad step exits with 2, prints no report and names the option" with scenarios {
  step = each("0", "0.0125", "0.0005", "100.001", "-0.5", "0.5000000000000000001", "nan", "1mg", "")
  with_tool(() => {
    run = run_command("water.json --step {step}")
    expect run.exit_code == 2 and run.stdout == "" and run.stderr.starts_with("limedose: --step")
  })
}

// The least lime here is just under 148.186 mg/L, which is 0.002 mol/L.
test "the lime's warning goes by the dose in steps" with scenarios {
  (step, lime, stderr) = each(
    ("5", "150.000", lime_warning),
    ("74.093", "148.186", ""),
    ("74.094", "148.188", lime_warning),
  )

  with_tool(() => {
    input = Input { ..sour_water, target_ph: `{"min": 7.05, "max": 8}` }
    expect run_with(input).stderr == ""
    run = run_in_steps(step, input)
    expect run.exit_code == 0 and run.stderr == stderr and run.stdout.contains("Lime  {lime} mg/L")
    if step == "5" {
      expect run.stdout.ends_with(short_report(lime, "0.000", 7.120014, 0.306862))
    }
  })
}

test "steps that would miss the targets get the long report, and a last warning" with scenarios {
  (input, step) = each(
    (band, "1"),
    (Input { ..band, target_ph: `{"min": 7.5, "max": 8.2}` }, "1"),
    (Input {}, "0.002"),
    (Input { target_ph: "7.5", target_index: "0.2" }, "0.5"),  // The least lime gets its warning.
    (Input { ..sour_water, target_ph: `{"min": 7.05, "max": 7.1}` }, "5"),  // Here it gets none.
  )

  with_tool(() => expect_unstepped(input, step, off_target_warning))
}

test "a step of one chemical that misses leaves its dose unrounded" with scenarios {
  report = """
    Doses
      Lime  6.9018246037996328e-05 mol/L (5.114 mg/L as Ca(OH)2)
      Acid  0.0000000000000000e+00 eq/L (0.000 mg/L as HCl)

    Treated water, solved forward from the doses
      pH                8.232788
      Saturation index  0.000000

      Ca++                 4.690182460380e-04  mol/L
      H2CO3 and CO2        1.445922907604e-05  mol/L
      HCO3-                1.174369741815e-03  mol/L
      CO3--                1.117102910903e-05  mol/L
      H+                   6.158696837929e-09  mol/L
      OH-                  1.818275615989e-06  mol/L
      Other cations        9.000000000000e-04  eq/L
      Other anions         6.000000000000e-04  eq/L
      Acid's anion         0.000000000000e+00  eq/L
      Inert ion's charge  -3.951257512386e-05  eq/L
      Positive charge      1.838042650773e-03  eq/L
      Negative charge      1.838042650773e-03  eq/L
      Net charge           4.336808689942e-19  eq/L

    """

  with_tool(() => {
    expect run_in_steps("1", band)
      == CommandResult { stdout: "{analysis_section}\n{report}", stderr: off_target_warning }
  })
}

test "a miss at the smallest step advises only wider ranges" with scenarios {
  warning = "limedose: warning: --step wasn't used, since the rounded doses would miss the targets. Try wider ranges\n"
  with_tool(() => expect_unstepped(Input {}, "0.001", warning))
}

test "a smaller step is advised just when the command accepts one" (step: feeder.Step)
    with scenarios {
  with_tool(() => {
    is_accepted = run_command("--step {step - 0.001} water.json").exit_code == 0
    expect run_command("--step {step} water.json").stderr.contains("smaller") == is_accepted
  })
}

test "steps that are too extreme get the long report, and a last warning" with scenarios {
  brine = Input { ph: "10", calcium: "20", carbonate: "0" }
  with_tool(
    () => expect_unstepped(
      Input { ..brine, target_ph: `{"max": 9.5}`, target_index: `{}` },
      "3.879",
      "limedose: warning: --step wasn't used, since the numbers are too extreme to confirm the rounded doses\n",
    )
  )
}

test "an answer with no doses is the same with a step" with scenarios {
  (input, exit_code) = each(
    (Input { target_ph: "8.3", target_index: "0" }, 1),
    (Input { carbonate: "0" }, 1),
    (Input { calcium: "0.4" }, 1),
    (Input { target_ph: "8", target_index: "30" }, 3),
  )

  with_tool(() => {
    run = run_in_steps("0.5", input)
    expect run.exit_code == exit_code and run == run_with(input)
  })
}

test "water that's between 6e-7 and 1e-6 off can be refused, even with a step" with scenarios {
  input = Input { target_ph: `{"min": 7.2000008}`, target_index: `{"max": -1.1470248}` }
  with_tool(() => {
    expect run_in_steps("0.5", input) == refused_with(
      [
        "  Lime is an obstacle: it would take -1.5841715990763151e-09 mol/L (-0.000 mg/L as Ca(OH)2).",
        "    The water already has more calcium than the targets allow.",
        "  Acid is an obstacle: it would take -3.3994739179676534e-09 eq/L (-0.000 mg/L as HCl).",
        "    Taking that lime out would leave the pH too low, and acid only lowers it.",
      ].join("\n"),
      way_out_section((7.200001, -1.147023), (7.199999, -1.147025)),
    )
  })
}

test "doses in steps keep the input's warnings" with scenarios {
  with_tool(() => {
    run = run_in_steps("0.5", Input { ..band, chloride: "0.003" })
    expect run.stderr == imbalance_warning
    expect run.stdout.ends_with(short_report("5.500", "0.000", 8.395573, 0.167383))
  })
}
