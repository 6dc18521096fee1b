// Which runs get a sheet, and what a refusal says of the rest.
import server/scenarios { CommandResult, run_command, write_file }
import ../main {
  command, in_lab, plain_deck, positions_header, run_with, schedule_header, sheet_with, stopped,
}
import ./model {
  Draws, Shapes, Volume, can_fit, expect_deck_is_ready, pairs_in, taken_by, write_run,
}

test "a schedule with no aspirations leaves every trough empty" with scenarios {
  in_lab(() => {
    instructions = """
      Position  Reagent  Trough  Fill (nL)  Fill (mL)  Capacity (mL)

      Leave empty: A1, A2, B1, B2
      """
    expect run_with(schedule_header, plain_deck)
      == CommandResult { stdout: sheet_with(instructions) }
  })
}

test "a refusal names each reagent that won't fit, and says why" with scenarios {
  in_lab(() => {
    write_file(
      "schedule.csv",
      "{schedule_header}a,500000,96\nb,400000,96\nc,300000,96\nd,998001,96\n",
    )
    expect run_command(command()) == stopped(1, [
      "\"d\" won't fit: the run draws 96,000,096 nL of it, and no trough holds more than "
        + "96,000,000 nL above its dead volume",
      "\"c\" won't fit: the run draws 28,992,000 nL of it, and every trough that's large enough "
        + "is needed for another reagent",
    ])

    write_file("schedule.csv", "{schedule_header}a,9223372036854775807,8\n")
    expect run_command(command())
      == stopped(1, ["\"a\" won't fit: the run draws more than 9,223,372,036,854,775,807 nL of it"])

    write_file("schedule.csv", "{schedule_header}a,1,1\n")
    write_file("deck.csv", "position,trough\n")
    expect run_command(command())
      == stopped(1, ["\"a\" won't fit: the run draws 2,001 nL of it, and the deck has no troughs"])
  })
}

test "a total that's too large to count is refused, even if the rest would fit" with scenarios {
  in_lab(() => {
    schedule = "{schedule_header}Beads,45000,96\nWater,9223372036854775807,8\n"
    expect run_with(schedule, plain_deck) == stopped(1, [
      `"Water" won't fit: the run draws more than 9,223,372,036,854,775,807 nL of it`,
    ])
  })
}

test "a total that's too large to count hides no other reagent" with scenarios {
  in_lab(() => {
    most = Int.max_value()
    rows = "a,1,1,\nb,{most},1,B2\na,{most},1,\nc,23798001,1,A2\nd,95998001,1,\ne,1,1,\n"
    too_much = "won't fit: the run draws more than 9,223,372,036,854,775,807 nL of it"
    too_small = "whose trough only holds 23,800,000 nL above its dead volume"
    expect run_with("{positions_header}{rows}", plain_deck) == stopped(1, [
      "\"b\" {too_much}, and it's fixed at B2, {too_small}",
      "\"a\" {too_much}",
      "\"d\" won't fit: the run draws 96,000,001 nL of it, and no trough holds more than "
        + "96,000,000 nL above its dead volume",
      "\"c\" won't fit: the run draws 23,800,001 nL of it, and it's fixed at A2, {too_small}",
    ])

    expect run_with("{schedule_header}a,1,1\nb,{most},1\na,{most},1\nd,95998001,1\n", plain_deck)
      == stopped(1, [
        "\"b\" {too_much}",
        "\"a\" {too_much}",
        "\"d\" won't fit: the run draws 96,000,001 nL of it, and no trough holds more than "
          + "96,000,000 nL above its dead volume",
      ])
  })
}

test "any run that can fit gets a sheet that covers it, and any other is refused" (
  draws: Draws,
  shapes: Shapes,
  overage: Volume,
) with scenarios {
  in_lab(() => {
    write_run(draws, shapes)
    taken = taken_by(draws, overage)
    result = run_command("{command(overage: overage)} --no-mail")
    if can_fit(pairs_in(taken), shapes) {
      expect result.exit_code == 0
      expect_deck_is_ready(result.stdout, taken, shapes)
    } else {
      expect result.exit_code == 1 and result.stdout == ""
      expect taken.any((reagent, _) => result.stderr.contains("\"{reagent}\" won't fit"))
    }
  })
}
