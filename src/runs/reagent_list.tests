// The overages, trough types and stocks that --reagents gives.
import server/scenarios { CommandResult, checkpoint, run_command, write_file }
import ../main {
  command, deck_fixing, has_sheet, in_lab, lab_troughs, mailed_to_ben, own_overages,
  reagents_header, run_with, said, schedule_header, sheet_with, stopped, warned,
}
import ./model { Reagent }

test "the overages are printed and mailed, and only an unlisted reagent is remarked on"
    with scenarios {
  in_lab(() => {
    write_file("reagents.csv", "{reagents_header}Beads,0,,\nUnused,1,,\nElution buffer,,,\n")
    warning = `schedule.csv, line 3: "Ethanol 80%" isn't in the reagent list`
    instructions = """
      Warning: {warning}

      Position  Reagent         Trough        Fill (nL)  Fill (mL)  Capacity (mL)  Overage (nL)
      A1        Ethanol 80%     Deep         42,784,000  42.784000     100.000000         2,000
      A2        Beads           Low profile   5,520,000   5.520000      25.000000             0
      B2        Elution buffer  Low profile   4,528,000   4.528000      25.000000         2,000

      Leave empty: B1
      """
    expected = sheet_with(instructions, own_overages)
    since = checkpoint()
    expect run_command("{command()} --reagents reagents.csv")
      == CommandResult { stdout: expected, stderr: said([warning]) + mailed_to_ben }
    expect has_sheet(since.outgoing_calls("MAIL")[0], expected)
  })
}

test "a library prep gets each reagent's own overage, trough type and stock" with scenarios {
  in_lab(() => {
    schedule = """
      reagent,volume_per_channel_nl,channels
      End repair mix,3000,96
      Ligation mix,15000,96
      PCR mix,12000,96
      Beads,45000,96
      Beads,45000,96
      Ethanol 80%,400000,96
      Ethanol 80%,400000,96
      Elution buffer,60000,96
      DMSO,20000,96

      """
    deck = """
      position,trough
      A1,Deep
      A2,Low profile
      A3,Deep PP
      B1,Deep
      B2,Low profile
      B3,Low profile
      C1,Strip
      C2,Strip

      """
    reagents = """
      reagent,overage_nl,troughs,stock_nl
      Beads,5000,,
      DMSO,,Deep PP;Low profile,
      Elution buffer,,,
      End repair mix,500,,500000
      Ethanol 80%,10000,Deep PP,
      Ligation mix,500,,2000000
      PCR mix,500,,3000000
      Proteinase K,1000,Strip,0

      """
    instructions = """
      Position  Reagent         Trough        Fill (nL)  Fill (mL)  Capacity (mL)  Overage (nL)
      A1        Elution buffer  Deep          9,952,000   9.952000     100.000000         2,000
      A2        Beads           Low profile  10,800,000  10.800000      25.000000         5,000
      A3        Ethanol 80%     Deep PP      83,720,000  83.720000     100.000000        10,000
      B2        DMSO            Low profile   3,312,000   3.312000      25.000000         2,000
      B3        PCR mix         Low profile   2,400,000   2.400000      25.000000           500
      C1        Ligation mix    Strip         1,568,000   1.568000       2.400000           500
      C2        End repair mix  Strip           416,000   0.416000       2.400000           500

      Leave empty: B1
      """
    expect run_with(schedule, deck, lab_troughs, reagents)
      == CommandResult { stdout: sheet_with(instructions, own_overages) }
  })
}

test "two larger reagents move so that the smallest has the only type it may go in" with scenarios {
  in_lab(() => {
    schedule = "{schedule_header}Wash,100000,96\nBeads,50000,96\nElution,30000,96\n"
    deck = "position,trough\nA1,Low profile\nA2,Deep\nA3,Deep PP\n"
    reagents = "{reagents_header}Wash,,,\nBeads,,low profile; DEEP,\nElution,,Low profile,\n"
    instructions = """
      Position  Reagent  Trough        Fill (nL)  Fill (mL)  Capacity (mL)  Overage (nL)
      A1        Elution  Low profile   4,176,000   4.176000      25.000000         1,000
      A2        Beads    Deep          8,896,000   8.896000     100.000000         1,000
      A3        Wash     Deep PP      14,696,000  14.696000     100.000000         1,000
      """
    expect run_with(schedule, deck, lab_troughs, reagents, overage: 1_000)
      == CommandResult { stdout: sheet_with(instructions, own_overages) }
  })
}

test "the least total dead volume comes first, and then the earliest row" with scenarios {
  in_lab(() => {
    schedule = "{schedule_header}Wash,100000,96\nDMSO,20000,96\n"
    deck = "position,trough\nA1,Deep PP\nA2,Low profile\nB1,Deep\nB2,Deep\n"
    reagents = "{reagents_header}Wash,,,\nDMSO,,Low profile;Deep PP,\n"
    instructions = """
      Position  Reagent  Trough        Fill (nL)  Fill (mL)  Capacity (mL)  Overage (nL)
      A2        DMSO     Low profile   3,216,000   3.216000      25.000000         1,000
      B1        Wash     Deep         13,696,000  13.696000     100.000000         1,000

      Leave empty: A1, B2
      """
    expect run_with(schedule, deck, lab_troughs, reagents, overage: 1_000)
      == CommandResult { stdout: sheet_with(instructions, own_overages) }
  })
}

test "overages decide which reagent draws most, and a fill may be the whole stock" with scenarios {
  in_lab(() => {
    schedule =
      "{schedule_header}Buffer,50000,96\nGlycerol,45000,96\nEnzyme,3000,96\nWater,50000,96\n"
    deck = "position,trough\nA1,Deep\nA2,Deep\nB1,Low profile\nC1,Strip\n"
    reagents = "{reagents_header}Buffer,0,,\nGlycerol,10000,,\nEnzyme,125,,380000\n"
    instructions = """
      Position  Reagent   Trough       Fill (nL)  Fill (mL)  Capacity (mL)  Overage (nL)
      A1        Water     Deep         8,992,000   8.992000     100.000000         2,000
      A2        Buffer    Deep         8,800,000   8.800000     100.000000             0
      B1        Glycerol  Low profile  6,480,000   6.480000      25.000000        10,000
      C1        Enzyme    Strip          380,000   0.380000       2.400000           125
      """
    expect run_with(schedule, deck, lab_troughs, reagents) == warned(
      [`schedule.csv, line 5: "Water" isn't in the reagent list`],
      sheet_with(instructions, own_overages),
    )
  })
}

test "a stock that's a nanolitre short is refused, with the least fill" with scenarios {
  in_lab(() => {
    schedule = "{schedule_header}Enzyme,3000,96\n"
    deck = "position,trough\nA1,Low profile\nC1,Strip\n"
    reagents = "{reagents_header}Enzyme,125,,379999\n"
    expect run_with(schedule, deck, lab_troughs, reagents) == stopped(1, [
      "\"Enzyme\" won't fit: the run draws 300,000 nL of it, and any trough that it could go in "
        + "needs a fill of at least 380,000 nL, but the stock is 379,999 nL",
    ])
  })
}

test "a fixed reagent isn't moved out of a trough that it may not go in" with scenarios {
  in_lab(() => {
    schedule = "{schedule_header}DMSO,20000,96\n"
    deck = "position,trough,reagent\nA1,Deep PP,\nB7,Deep,DMSO\n"
    reagents = "{reagents_header}DMSO,,Deep PP,\n"
    expect run_with(schedule, deck, lab_troughs, reagents) == stopped(1, [
      "\"DMSO\" won't fit: the run draws 2,112,000 nL of it, and it's fixed at B7, whose trough "
        + "is Deep, but it may only go in a Deep PP trough",
    ])
  })
}

test "of two reagents that need one trough, the one that draws less is named" with scenarios {
  in_lab(() => {
    schedule = "{schedule_header}Acetone,20000,96\nWash,100000,96\nDMSO,30000,96\n"
    deck = "position,trough\nA1,Deep PP\nA2,Deep\nA3,Deep\nA4,Low profile\n"
    reagents = "{reagents_header}Acetone,,Deep PP,\nDMSO,,Deep PP,\nWash,,,\n"
    expect run_with(schedule, deck, lab_troughs, reagents) == stopped(1, [
      "\"Acetone\" won't fit: the run draws 2,112,000 nL of it, and every Deep PP trough that's "
        + "large enough is needed for another reagent",
    ])
  })
}

test "a mistake in the list counts for an unused reagent, and before lack of room" with scenarios {
  respell = "spell them the same, or rename one"
  (listings, reason): (Str, Text) = each(
    ("Oil,,,\nOil,,,\n", `line 3: "Oil" is listed twice (see line 2)`),
    (
      "Oil,,,\noil,,,\n",
      "line 3: \"oil\" looks like \"Oil\": {respell} (see reagents.csv, line 2)",
    ),
    ("WASH,,,\n", "line 2: \"WASH\" looks like \"Wash\": {respell} (see schedule.csv, line 2)"),
    ("dye,,,\n", "line 2: \"dye\" looks like \"Dye\": {respell} (see deck.csv, line 3)"),
    (
      "Oil,-1,,\n",
      "line 2: overage_nl must be blank or a whole number from 0 to 9,223,372,036,854,775,807",
    ),
  )
  in_lab(() => {
    expect run_with(
      "{schedule_header}Wash,2000000,96\n",
      deck_fixing(["", "Dye", "", ""]),
      lab_troughs,
      "{reagents_header}{listings}",
    ) == stopped(2, ["reagents.csv, {reason}"])
  })
}

test "an unknown trough type is a mistake, even for a reagent that isn't used" with scenarios {
  in_lab(() => {
    schedule = "{schedule_header}Wash,2000000,96\n"
    deck = "position,trough\nA1,Deep\n"
    reagents = "{reagents_header}Wash,,,\nPhenol,,Deep;Glass,\n"
    expect run_with(schedule, deck, lab_troughs, reagents)
      == stopped(2, [`reagents.csv, line 3: "Glass" isn't one of the trough types`])
  })
}
