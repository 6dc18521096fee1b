// The rounding of fills by --pour-step-nl.
import server/scenarios { CommandResult, checkpoint, run_command }
import ../main {
  command, has_sheet, in_lab, lab_troughs, mailed_to_ben, own_overages, plain_deck, reagents_header,
  run_with, schedule_header, sheet_with, stopped,
}
import ./model { Draws, Reagent, Shapes, expect_deck_is_ready, taken_by, write_run }

test "rounded fills are printed and mailed" with scenarios {
  in_lab(() => {
    expected = sheet_with("""
      Position  Reagent         Trough        Fill (nL)  Fill (mL)  Capacity (mL)
      A1        Ethanol 80%     Deep         43,000,000  43.000000     100.000000
      A2        Beads           Low profile   6,000,000   6.000000      25.000000
      B2        Elution buffer  Low profile   5,000,000   5.000000      25.000000

      Leave empty: B1
      """)
    since = checkpoint()
    expect run_command("{command()} --pour-step-nl 500000")
      == CommandResult { stdout: expected, stderr: mailed_to_ben }
    expect has_sheet(since.outgoing_calls("MAIL")[0], expected)
    expect run_command("{command()} --pour-step-nl 500000 --no-mail")
      == CommandResult { stdout: expected }
  })
}

test "a fill that's a multiple stays, and one a nanolitre over goes up a step" with scenarios {
  in_lab(() => {
    schedule = "{schedule_header}Tris,225000,8\nWash,1800001,1\nDye,1799999,1\n"
    deck = "position,trough\nA1,Low profile\nA2,Low profile\nA3,Low profile\n"
    instructions = """
      Position  Reagent  Trough       Fill (nL)  Fill (mL)  Capacity (mL)
      A1        Wash     Low profile  3,500,000   3.500000      25.000000
      A2        Tris     Low profile  3,000,000   3.000000      25.000000
      A3        Dye      Low profile  3,000,000   3.000000      25.000000
      """
    expect run_with(schedule, deck, overage: 0, pour_step: 500_000)
      == CommandResult { stdout: sheet_with(instructions, "0 nL of overage") }
  })
}

test "a fill of 0 isn't rounded up" with scenarios {
  in_lab(() => {
    schedule = "{schedule_header}Probe,1001,1\nBlank,0,8\n"
    deck = "position,trough\nT1,Tube\nT2,Tube\n"
    troughs = "trough,capacity_nl,dead_volume_nl\nTube,1500000,0\n"
    instructions = """
      Position  Reagent  Trough  Fill (nL)  Fill (mL)  Capacity (mL)
      T1        Probe    Tube        1,250   0.001250       1.500000
      T2        Blank    Tube            0   0.000000       1.500000
      """
    expect run_with(schedule, deck, troughs, overage: 0, pour_step: 250)
      == CommandResult { stdout: sheet_with(instructions, "0 nL of overage") }
  })
}

test "the layout is chosen from the exact volumes, even if they round alike" with scenarios {
  in_lab(() => {
    schedule = "{schedule_header}Wash 1,21000,96\nWash 2,22000,96\nWater,10000,8\n"
    deck = "position,trough,reagent\nA1,Deep,\nA2,Low profile,\nB1,Low profile,Water\n"
    instructions = """
      Position  Reagent  Trough       Fill (nL)  Fill (mL)  Capacity (mL)
      A1        Wash 1   Deep         7,000,000   7.000000     100.000000
      A2        Wash 2   Low profile  4,000,000   4.000000      25.000000
      B1        Water    Low profile  2,000,000   2.000000      25.000000
      """
    expect run_with(schedule, deck, overage: 1_000, pour_step: 1_000_000)
      == CommandResult { stdout: sheet_with(instructions, "1,000 nL of overage") }
  })
}

test "with a list, the fills are rounded and the overages aren't" with scenarios {
  in_lab(() => {
    schedule = "{schedule_header}End repair mix,3000,96\nBeads,45000,96\nEthanol 80%,200000,96\n"
    deck = "position,trough\nA1,Deep\nA2,Low profile\nB2,Low profile\nC1,Strip\n"
    reagents = reagents_header
      + "Beads,5000,,10000000\nEnd repair mix,500,Strip,1000000\nEthanol 80%,10000,Deep,\n"
    instructions = """
      Position  Reagent         Trough        Fill (nL)  Fill (mL)  Capacity (mL)  Overage (nL)
      A1        Ethanol 80%     Deep         24,200,000  24.200000     100.000000        10,000
      A2        Beads           Low profile   6,000,000   6.000000      25.000000         5,000
      C1        End repair mix  Strip           500,000   0.500000       2.400000           500

      Leave empty: B2
      """
    expect run_with(schedule, deck, lab_troughs, reagents, pour_step: 100_000)
      == CommandResult { stdout: sheet_with(instructions, own_overages) }
  })
}

test "only a fill that would be rounded past its trough or its stock stays exact" with scenarios {
  in_lab(() => {
    schedule = "{schedule_header}Wash,45000,96\nBeads,45000,96\nEnzyme,20000,96\n"
    deck = "position,trough\nA1,Low profile\nA2,Low profile\nB1,Deep\nC1,Strip\n"
    reagents = "{reagents_header}Wash,,,6000000\nBeads,,,5999999\nEnzyme,,,\n"
    instructions = """
      Position  Reagent  Trough       Fill (nL)  Fill (mL)  Capacity (mL)  Overage (nL)
      A1        Wash     Low profile  6,000,000   6.000000      25.000000         2,000
      A2        Beads    Low profile  5,712,000   5.712000      25.000000         2,000
      C1        Enzyme   Strip        2,192,000   2.192000       2.400000         2,000

      Leave empty: B1
      """
    expect run_with(schedule, deck, lab_troughs, reagents, pour_step: 500_000)
      == CommandResult { stdout: sheet_with(instructions, own_overages) }
  })
}

test "a fill isn't moved to a larger trough so that it can be rounded" with scenarios {
  in_lab(() => {
    schedule = "{schedule_header}Wash,45000,96\nBeads,45000,96\nEnzyme,20000,96\n"
    reagents = "{reagents_header}Wash,,,6000000\nBeads,,,5999999\nEnzyme,,,\n"
    instructions = """
      Position  Reagent  Trough       Fill (nL)  Fill (mL)  Capacity (mL)  Overage (nL)
      A2        Wash     Low profile  6,000,000   6.000000      25.000000         2,000
      B2        Beads    Low profile  5,712,000   5.712000      25.000000         2,000
      C1        Enzyme   Strip        2,192,000   2.192000       2.400000         2,000

      Leave empty: A1, B1
      """
    expect run_with(schedule, "{plain_deck}C1,Strip\n", lab_troughs, reagents, pour_step: 500_000)
      == CommandResult { stdout: sheet_with(instructions, own_overages) }
  })
}

test "a refusal's volumes aren't rounded" with scenarios {
  in_lab(() => {
    schedule = "{schedule_header}Ethanol 80%,250000,96\nBeads,45000,96\n"
    deck = "position,trough\nA1,Low profile\nA2,Low profile\n"
    expect run_with(schedule, deck, pour_step: 500_000) == stopped(1, [
      "\"Ethanol 80%\" won't fit: the run draws 24,192,000 nL of it, and no trough holds more "
        + "than 23,800,000 nL above its dead volume",
    ])
    expect run_with(
      "{schedule_header}Beads,45000,96\n",
      deck,
      lab_troughs,
      "{reagents_header}Beads,,,5711999\n",
      pour_step: 500_000,
    )
      == stopped(1, [
        "\"Beads\" won't fit: the run draws 4,512,000 nL of it, and any trough that it could go in "
          + "needs a fill of at least 5,712,000 nL, but the stock is 5,711,999 nL",
      ])
  })
}

test "a pour step has to be a whole number from 1 up" with scenarios {
  given = each("0", "0.5", "-1", "half", "''", "", "9223372036854775808")
  in_lab(() => {
    result = run_command("{command()} --no-mail --pour-step-nl {given}")
    expect result.exit_code == 2 and result.stdout == ""
    expect result.stderr.contains("--pour-step-nl")
  })
}

// The sheet's words, less the two fills in each row.
fn without_fills(sheet_text: Str) -> List<Text> {
  sheet_text.lines().map(line => {
    words = line.words().list()
    is_row = line.starts_with("P") and line.bytes[1].is_digit()
    if is_row { (words[..3] + words[5..]).join(" ") } else { words.join(" ") }
  })
}

type SmallPourStep = Int where 1 <= it <= 70_000

test "a pour step rounds any run's fills, and changes nothing else" (
  draws: Draws,
  shapes: Shapes,
  pour_step: SmallPourStep,
) with scenarios {
  in_lab(() => {
    write_run(draws, shapes)
    exact = run_command("{command()} --no-mail")
    rounded = run_command("{command()} --no-mail --pour-step-nl {pour_step}")
    expect rounded.exit_code == exact.exit_code and rounded.stderr == exact.stderr
    expect without_fills(rounded.stdout) == without_fills(exact.stdout)
    if exact.exit_code == 0 {
      expect_deck_is_ready(rounded.stdout, taken_by(draws, 2_000), shapes, pour_step)
    }
  })
}
