// Reagents that the deck or the schedule fixes at a position.
import server/scenarios { CommandResult, run_command, write_file }
import ../main {
  beads_and_ethanol, command, deck_fixing, in_lab, plain_deck, positions_header, run_with,
  sheet_with, stopped,
}
import ./model {
  Draw, Draws, Fix, Fixes, Reagent, Shape, Shapes, can_fit, expect_deck_is_ready, pairs_in,
  taken_by, write_deck_fixing, write_run,
}

const beads_at_a1_and_ethanol_at_b1 = """
  Position  Reagent  Trough   Fill (nL)  Fill (mL)  Capacity (mL)
  A1        Beads    Deep     8,512,000   8.512000     100.000000
  B1        Ethanol  Deep    42,592,000  42.592000     100.000000

  Leave empty: A2, B2
  """

test "reagents go where the deck says" with scenarios {
  in_lab(() => {
    expect run_with(beads_and_ethanol, deck_fixing(["Beads", "", "Ethanol", ""]))
      == CommandResult { stdout: sheet_with(beads_at_a1_and_ethanol_at_b1) }
  })
}

test "reagents go where the schedule says, and each still has one fill" with scenarios {
  in_lab(() => {
    schedule = """
      reagent,volume_per_channel_nl,channels,Position
      Beads,45000,96,
      Ethanol,200000,96,b1
      Ethanol,200000,96,
      Elution,30000,96,A2
      Elution,30000,8,A2

      """
    instructions = """
      Position  Reagent  Trough        Fill (nL)  Fill (mL)  Capacity (mL)
      A2        Elution  Low profile   4,528,000   4.528000      25.000000
      B1        Ethanol  Deep         42,784,000  42.784000     100.000000
      B2        Beads    Low profile   5,712,000   5.712000      25.000000

      Leave empty: A1
      """
    expect run_with(schedule, plain_deck) == CommandResult { stdout: sheet_with(instructions) }
  })
}

test "both files may say the same thing" with scenarios {
  in_lab(() => {
    schedule = "{positions_header}Beads,45000,96,a 1\nEthanol,400000,96,B1\n"
    expect run_with(schedule, deck_fixing(["Beads", "", "", ""]))
      == CommandResult { stdout: sheet_with(beads_at_a1_and_ethanol_at_b1) }
  })
}

test "a reagent can't have a trough that's fixed for another" with scenarios {
  in_lab(() => {
    expect run_with(beads_and_ethanol, deck_fixing(["Beads", "", "Wash", ""])) == stopped(1, [
      "deck.csv, line 4: \"Wash\" is fixed at B1, but the schedule doesn't use it",
      "\"Ethanol\" won't fit: the run draws 38,592,000 nL of it, and every trough that's large "
        + "enough is fixed or needed for another reagent",
    ])
  })
}

test "a fixed reagent that's a nanolitre too large for its trough isn't moved" with scenarios {
  in_lab(() => {
    expect run_with("{positions_header}Ethanol,23798000,1,A2\n", plain_deck).exit_code == 0
    expect run_with("{positions_header}Ethanol,23798001,1,A2\n", plain_deck) == stopped(1, [
      "\"Ethanol\" won't fit: the run draws 23,800,001 nL of it, and it's fixed at A2, whose "
        + "trough only holds 23,800,000 nL above its dead volume",
    ])
  })
}

test "a deck can't fix a reagent twice, or respell one, even if it's unused" with scenarios {
  in_lab(() => {
    expect run_with(beads_and_ethanol, deck_fixing(["Dye", "", "Dye", ""]))
      == stopped(2, ["deck.csv, line 4: \"Dye\" is fixed at both B1 and A1 (see deck.csv, line 2)"])
    expect run_with(beads_and_ethanol, deck_fixing(["Dye", "dye", "", ""])) == stopped(2, [
      "deck.csv, line 3: \"dye\" looks like \"Dye\": spell them the same, or rename one "
        + "(see deck.csv, line 2)",
    ])
    expect run_with(beads_and_ethanol, deck_fixing(["", "", "", "beads"])) == stopped(2, [
      "schedule.csv, line 2: \"Beads\" looks like \"beads\": spell them the same, or rename one "
        + "(see deck.csv, line 5)",
    ])
  })
}

test "a mistake in the schedule's positions is reported before any lack of room" with scenarios {
  (rows, deck, reason): (Str, Text, Str) = each(
    (
      "Beads,45000,96,A2\n",
      deck_fixing(["Beads", "", "", ""]),
      `line 2: "Beads" is fixed at both A2 and A1 (see deck.csv, line 2)`,
    ),
    (
      "Beads,1,1,\nBeads,1,1,A2\nBeads,1,1,A2\nBeads,1,1,b2\n",
      plain_deck,
      `line 5: "Beads" is fixed at both B2 and A2 (see schedule.csv, line 3)`,
    ),
    (
      "Beads,45000,96,A2\nElution,30000,96,a2\n",
      plain_deck,
      `line 3: "Elution" and "Beads" are both fixed at A2 (see schedule.csv, line 2)`,
    ),
    (
      "Beads,45000,96,B1\n",
      deck_fixing(["", "", "Unused", ""]),
      `line 2: "Beads" and "Unused" are both fixed at B1 (see deck.csv, line 4)`,
    ),
    (
      "Beads,45000,96,A01\n",
      plain_deck,
      `line 2: "Beads" can't be fixed at "A01": the deck has no such position`,
    ),
  )
  too_large = each("", "Ethanol,4000000,96,\n", "Ethanol,9223372036854775807,96,\n")
  in_lab(() => {
    expect run_with("{positions_header}{rows}{too_large}", deck)
      == stopped(2, ["schedule.csv, {reason}"])
  })
}

// Gives the schedule a position column, with each fix on the last row of its reagent that's still
// blank. Returns the fixes for which it had a row.
fn write_schedule_fixing(fixes: [Fix], draws: [Draw]) -> List<Fix> {
  var rows = draws.map(draw => "{draw.reagent.name},{draw.volume},{draw.channels},")
  var written = List<Fix>()
  for fix in fixes {
    row = rows.find_last_where(each => each.starts_with(fix.reagent.name) and each.ends_with(","))
      else continue
    rows[row] += "p{fix.at}"
    written.push(fix)
  }

  write_file("schedule.csv", positions_header + rows.map(row => "{row}\n").join(""))
  written
}

fn has_mistake(fixes: [Fix], shapes: [Shape]) -> Bool {
  fixes.any(a => a.at >= shapes.size or fixes.any(b => (a.reagent == b.reagent) != (a.at == b.at)))
}

// A fixed reagent has a row at its own position or nowhere, and no other reagent has one there.
fn expect_fixes_are_kept(sheet_text: Str, fixes: [Fix]) {
  for fix in fixes {
    for line in sheet_text.lines() {
      expect line.starts_with("P{fix.at} ") == line.contains(" {fix.reagent.name} ")
    }
  }
}

// The reagents that aren't named fit together, and none that's named could join them.
fn expect_refusal_is_right(stderr: Str, needs: [(Text, Int)], shapes: [Shape], fixes: [Fix]) {
  unnamed = needs.filter(((reagent, _)) => not stderr.contains("\"{reagent}\" won't fit"))
  expect can_fit(unnamed, shapes, fixes)
  for need in needs {
    if not unnamed.has(need) { expect not can_fit(unnamed + [need], shapes, fixes) }
  }
}

test "whatever the files fix, a sheet keeps to it, and there's a sheet if one can" (
  draws: Draws,
  shapes: Shapes,
  in_deck: Fixes,
  in_schedule: Fixes,
) with scenarios {
  in_lab(() => {
    write_run(draws, shapes)
    fixes = write_deck_fixing(in_deck, shapes) + write_schedule_fixing(in_schedule, draws)
    taken = taken_by(draws, 2_000)
    needs = pairs_in(taken)
    result = run_command("{command()} --no-mail")
    if has_mistake(fixes, shapes) {
      expect result.exit_code == 2 and result.stdout == ""
    } else if can_fit(needs, shapes, fixes) {
      expect result.exit_code == 0
      expect_deck_is_ready(result.stdout, taken, shapes)
      expect_fixes_are_kept(result.stdout, fixes)
      unused = fixes.filter(fix => not taken.has(fix.reagent.name))
      expect result.stderr.count("\n") == unused.size
      for fix in unused {
        expect result.stderr.contains("\"{fix.reagent.name}\" is fixed at P{fix.at},")
      }
    } else {
      expect result.exit_code == 1 and result.stdout == ""
      expect_refusal_is_right(result.stderr, needs, shapes, fixes)
    }
  })
}
