// Which slips get a warning, and that the operator sees each one.
import server/scenarios { CommandResult, checkpoint, read_file, run_command, write_file }
import ../main {
  beads_and_ethanol, command, deck_fixing, example_sheet, has_sheet, in_lab, lab_troughs,
  mailed_to_ben, own_overages, plain_deck, positions_header, reagents_header, roster_header,
  run_with, said, schedule_header, sheet_with, shift_row, stopped, warned,
}
import ./model {
  Draws, Fixes, Reagent, Shapes, expect_deck_is_ready, taken_by, write_deck_fixing, write_run,
}

const cut_short = "there's no line break at the end, so it may be cut short"

test "the operator sees each warning, in the order in which I got them" with scenarios {
  in_lab(() => {
    unused = `deck.csv, line 2: "Bead" is fixed at A1, but the schedule doesn't use it`
    unlisted = `schedule.csv, line 3: "Tris-HCl" isn't in the reagent list`
    instructions = """
      Warning: {unused}
      Warning: {unlisted}

      Position  Reagent   Trough       Fill (nL)  Fill (mL)  Capacity (mL)  Overage (nL)
      A2        Beads     Low profile  6,000,000   6.000000      25.000000         5,000
      B2        Tris-HCl  Low profile  4,272,000   4.272000      25.000000         2,000

      Leave empty: A1, B1
      """
    expected = sheet_with(instructions, own_overages)
    expect run_with(
      "{schedule_header}Beads,45000,96\nTris-HCl,30000,96\n",
      deck_fixing(["Bead", "", "", ""]),
      lab_troughs,
      "{reagents_header}Beads,5000,,\nTris HCl,9000,Deep,\n",
    ) == CommandResult { stdout: expected, stderr: said([unused, unlisted]) }
  })
}

test "each file's warnings come as it's read, and then those about reagents" with scenarios {
  in_lab(() => {
    schedule =
      "reagent,volume_per_channel_nl,channels,Positions\n" + "Beads,45000,96,A1\nWash,100000,96,B1"
    deck = deck_fixing(["Bead", "", "", ""]).trim_end()
    troughs =
      "trough,capacity_nl,dead_volume_nl\n" + "Low profile,25000000,1200000\nDeep,100000000,4000000"
    warnings: List<Text> = [
      "schedule.csv: {cut_short}",
      `schedule.csv: column "Positions" is ignored: did you mean "position"?`,
      "troughs.csv: {cut_short}",
      "deck.csv: {cut_short}",
      "reagents.csv: {cut_short}",
      `deck.csv, line 2: "Bead" is fixed at A1, but the schedule doesn't use it`,
      `schedule.csv, line 3: "Wash" isn't in the reagent list`,
    ]
    instructions = """
      Position  Reagent  Trough        Fill (nL)  Fill (mL)  Capacity (mL)  Overage (nL)
      A2        Wash     Low profile  10,992,000  10.992000      25.000000         2,000
      B2        Beads    Low profile   6,000,000   6.000000      25.000000         5,000

      Leave empty: A1, B1
      """
    expect run_with(schedule, deck, troughs, "{reagents_header}Beads,5000,,")
      == warned(warnings, sheet_with(instructions, own_overages))
  })
}

type Listed = List<Reagent> where it.size <= 2

test "whatever I'm warned of is on the sheet in the same words, printed and mailed" (
  draws: Draws,
  shapes: Shapes,
  in_deck: Fixes,
  listed: Listed,
) with scenarios {
  deck_name = each("deck.csv", "\{\"old\"\n\u{1b}[2Jdeck")
  in_lab(() => {
    write_run(draws, shapes)
    _ = write_deck_fixing(in_deck, shapes)
    write_file(deck_name, read_file("deck.csv") else panic("it was just written"))
    listings = Set.of(listed).map(reagent => "{reagent.name},,,\n")
    write_file("reagents.csv", reagents_header + listings.join(""))
    since = checkpoint()
    result = run_command("{command(deck: deck_name)} --reagents reagents.csv")
    if result.stdout == "" { return }

    warnings = result.stderr.trim_suffix(mailed_to_ben).replace("deck-sheet: ", "Warning: ")
    gap = if warnings.is_empty() { "" } else { "\n" }
    expect result.exit_code == 0
    expect result.stdout.starts_with(
      "Deck setup sheet for schedule.csv\n\n{warnings}{gap}Position "
    )
    expect has_sheet(since.outgoing_calls("MAIL")[0], result.stdout)
    expect_deck_is_ready(result.stdout, taken_by(draws, 2_000), shapes)
  })
}

test "a reagent that's fixed but unused keeps its trough empty, with a warning" with scenarios {
  in_lab(() => {
    schedule = "{positions_header}Beads,236000,100,B2\nElution,30000,96,\n"
    instructions = """
      Position  Reagent  Trough        Fill (nL)  Fill (mL)  Capacity (mL)
      A1        Elution  Deep          7,072,000   7.072000     100.000000
      B2        Beads    Low profile  25,000,000  25.000000      25.000000

      Leave empty: A2, B1
      """
    expect run_with(schedule, deck_fixing(["", "Enzyme", "", "Beads"])) == warned(
      [`deck.csv, line 3: "Enzyme" is fixed at A2, but the schedule doesn't use it`],
      sheet_with(instructions),
    )
  })
}

test "an unlisted reagent is named once, even if there's no room" with scenarios {
  in_lab(() => {
    write_file("schedule.csv", "{positions_header}a,1,1,\na,23796000,1,A2\na,0,1,a2\n")
    write_file("reagents.csv", reagents_header)
    expect run_command("{command()} --reagents reagents.csv") == stopped(1, [
      `schedule.csv, line 2: "a" isn't in the reagent list`,
      "\"a\" won't fit: the run draws 23,802,001 nL of it, and it's fixed at A2, whose trough only "
        + "holds 23,800,000 nL above its dead volume",
    ])
  })
}

test "a schedule that's cut short is read as it stands, with a warning" with scenarios {
  in_lab(() => {
    instructions = """
      Position  Reagent  Trough       Fill (nL)  Fill (mL)  Capacity (mL)
      A2        Ethanol  Low profile  3,018,000   3.018000      25.000000

      Leave empty: A1, B1, B2
      """
    expect run_with("{schedule_header}Ethanol,200000,9", plain_deck)
      == warned(["schedule.csv: {cut_short}"], sheet_with(instructions))
  })
}

test "trough types that are cut short are read as they stand, with a warning" with scenarios {
  in_lab(() => {
    troughs = "trough,capacity_nl,dead_volume_nl\nLow profile,25000000,1200000\nDeep,100000000,4000"
    instructions = """
      Position  Reagent  Trough   Fill (nL)  Fill (mL)  Capacity (mL)
      A1        Ethanol  Deep    38,596,000  38.596000     100.000000

      Leave empty: A2, B1, B2
      """
    expect run_with("{schedule_header}Ethanol,400000,96\n", plain_deck, troughs)
      == warned(["troughs.csv: {cut_short}"], sheet_with(instructions))
  })
}

test "wherever in a line a file is cut, there's a warning, and it changes nothing else"
    with scenarios {
  files: List<(Str, Text)> = [
    ("schedule.csv", "{positions_header}Beads,45000,96,B1\nWash,400000,96,\n"),
    ("deck.csv", deck_fixing(["", "", "", "Dye"])),
    ("troughs.csv", "trough,capacity_nl,dead_volume_nl\nLow profile,9,1\nDeep,100000000,4000000\n"),
    ("reagents.csv", "{reagents_header}Beads,5000,,\nWash,,Deep,50000000\n"),
  ]
  (name, typed) = files[each(0..4)]
  whole = typed.replace("\n", each("\n", "\r\n"))
  warning = "{name}: {cut_short}\n"
  in_lab(() => {
    for (file, text) in files { write_file(file, text) }
    for size in 0..=whole.size {
      cut = whole[..size]
      if cut.ends_with("\n") { continue }
      write_file(name, "{cut}\n")
      ended = run_command("{command()} --reagents reagents.csv --no-mail")
      expect not ended.stderr.contains(cut_short)

      write_file(name, cut)
      result = run_command("{command()} --reagents reagents.csv --no-mail")
      expect result.exit_code == ended.exit_code
      expect result.stderr == "deck-sheet: {warning}{ended.stderr}"
      expect result.stdout.contains("\n\nWarning: {warning}") == (result.exit_code == 0)
      expect result.stdout.replace("Warning: {warning}", "").replace("\n\n\n", "\n\n")
        == ended.stdout
    }
  })
}

test "the roster needn't end with a line break" with scenarios {
  in_lab(() => {
    write_file("roster.csv", roster_header + shift_row("Ben", -1h, 7h).trim_end())
    expect run_command(command()) == CommandResult { stdout: example_sheet, stderr: mailed_to_ben }
  })
}

test "a heading that's nearly right is still ignored, with a warning" with scenarios {
  (schedule, deck, warning): (Text, Text, Str) = each(
    (
      "{schedule_header}Beads,45000,96\n",
      deck_fixing(["Beads", "", "", ""]).replace("reagent", " Reagents"),
      `deck.csv: column "Reagents" is ignored: did you mean "reagent"?`,
    ),
    (
      "step,reagent,volume_per_channel_nl,channels,deck position\nbind,Beads,45000,96,A1\n",
      plain_deck,
      `schedule.csv: column "deck position" is ignored: did you mean "position"?`,
    ),
  )
  in_lab(() => {
    instructions = """
      Position  Reagent  Trough       Fill (nL)  Fill (mL)  Capacity (mL)
      A2        Beads    Low profile  5,712,000   5.712000      25.000000

      Leave empty: A1, B1, B2
      """
    expect run_with(schedule, deck) == warned([warning], sheet_with(instructions))
  })
}

// An extra column's heading, with the optional column that it's close to, if any.
table Heading | typed: Str           | shown: Str           | close_to: Str {
  plural      | "Reagents"           | "Reagents"           | "reagent"
  prefixed    | "\t FIXED_REAGENT "  | "FIXED_REAGENT"      | "reagent"
  hyphenated  | "rea\u{ad}gent name" | "rea\u{ad}gent name" | "reagent"
  padded      | "\u{a0}Position 2 "  | "Position 2"         | "position"
  two_lines   | "\"deck\nposition\"" | `deck\x0aposition`   | "position"
  inside      | "composition"        | "composition"        | "position"
  two_words   | "store agent"        | ""                   | ""
  slot        | "slot"               | ""                   | ""
}

// Adds these columns to each line of the file, with `cell` under each heading.
fn with_columns(file: Str, headings: [Str], cell: Str) -> Text {
  var text = ""
  for at, line in file.lines() {
    text += line + headings.map(heading => ",{if at == 0 { heading } else { cell }}").join("")
    text += "\n"
  }

  text
}

test "each heading that's close to a missing column gets a warning, and nothing else changes" (
  drawn: List<Heading>,
) with scenarios {
  headings = Set.of(drawn).keys()
  schedule: Text = each(beads_and_ethanol, with_columns(beads_and_ethanol, ["position"], ""))
  deck: Text = each(plain_deck, deck_fixing(["", "", "", ""]))
  var warnings = List<Text>()
  for (name, file, column) in [("schedule", schedule, "position"), ("deck", deck, "reagent")] {
    for heading in headings {
      if heading.close_to != column or file.contains(column) { continue }
      warnings.push("{name}.csv: column \"{heading.shown}\" is ignored: did you mean \"{column}\"?")
    }
  }

  in_lab(() => {
    plain = run_with(schedule, deck)
    typed = headings.map(heading => heading.typed)
    expect run_with(with_columns(schedule, typed, "B1"), with_columns(deck, typed, "Beads"))
      == if warnings.is_empty() { plain } else { warned(warnings, plain.stdout) }
  })
}
