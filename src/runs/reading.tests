// How the files and the options are read, and the mistakes that stop a run.
import server/scenarios { CommandResult, read_file, run_command, write_file }
import ../main {
  command, deck_fixing, example_schedule, example_sheet, in_lab, positions_header, lab_troughs,
  plain_deck, reagents_header, run_with, schedule_header, sheet_with, stopped,
}
import ./model { Reagent }

test "the overage has to be given, and can't be negative" with scenarios {
  in_lab(() => {
    result = run_command("{command(overage: none)} {each("", "--overage-nl=-1")}")
    expect result.exit_code == 2 and result.stdout == "" and result.stderr.contains("--overage-nl")
  })
}

test "a mistake in the input is reported with its place" with scenarios {
  in_lab(() => {
    expect run_command(command(deck: "lost.csv"))
      == stopped(2, ["lost.csv: no such file or folder"])
    write_file("deck.csv", "position,trough\nA1,Deep\nA2,Wide\n")
    expect run_command(command())
      == stopped(2, ["deck.csv, line 3: \"Wide\" isn't one of the trough types"])
  })
}

test "the mistake that's reported is the first found, and not the earliest" with scenarios {
  in_lab(() => {
    schedule = "{positions_header}Beads,45000,96,Z9\nEthanol,200000,96,\nbeads,45000,8,\n"
    expect run_with(schedule, plain_deck) == stopped(2, [
      `schedule.csv, line 4: "beads" looks like "Beads": spell them the same, or rename one`,
    ])
  })
}

test "the schedule's file name can't add a line to the sheet" with scenarios {
  in_lab(() => {
    name = "run\nLeave empty: A1"
    write_file(name, example_schedule)
    expect run_command(command(schedule: name)).stdout
      == example_sheet.replace("schedule.csv", "run\u{fffd}Leave empty: A1")
  })
}

test "a schedule gets its sheet, however a spreadsheet saved it" with scenarios {
  in_lab(() => {
    schedule = "\u{feff},,,\r\nNote,Channels, Reagent ,VOLUME_PER_CHANNEL_NL\r\n"
      + "\"keep cold,\r\nand dark\",8,\"Tris, pH 8\",50000\r\n\u{ad},,,\r\n\r\n"
      + "prime,96,Ⅳ,0\r\n,1, \"Tris, pH 8\" ,1\r\n"
    instructions = """
      Position  Reagent     Trough       Fill (nL)  Fill (mL)  Capacity (mL)
      A2        Tris, pH 8  Low profile  1,618,001   1.618001      25.000000
      B2        Ⅳ           Low profile  1,392,000   1.392000      25.000000

      Leave empty: A1, B1
      """
    expect run_with(schedule, plain_deck) == CommandResult { stdout: sheet_with(instructions) }
  })
}

test "a schedule whose blank headings have spaces gets its sheet" with scenarios {
  in_lab(() => {
    schedule = """
      reagent, , volume_per_channel_nl, , channels, position, target position
      Beads, , 45000, , 96, A1, C3
      β, , 10000, , 8, , C3
      7, , 5000, , 8, , C3

      """
    instructions = """
      Position  Reagent  Trough       Fill (nL)  Fill (mL)  Capacity (mL)
      A1        Beads    Deep         8,512,000   8.512000     100.000000
      A2        β        Low profile  1,296,000   1.296000      25.000000
      B2        7        Low profile  1,256,000   1.256000      25.000000

      Leave empty: B1
      """
    expect run_with(schedule, plain_deck) == CommandResult { stdout: sheet_with(instructions) }
  })
}

pub table Blank   | typed: Str {
  empty           | ""
  space           | " "
  tab             | "\t"
  no_break        | "\u{a0}"
  padded_no_break | " \u{a0}"
  zero_width      | "\u{200b}"
  soft_hyphen     | "\u{ad}"
  direction_mark  | "\u{200e}"
  byte_order_mark | "\u{feff}"
  quoted          | ` " " `
  line_break      | "\"\r\n\""
}

data BlankColumn { heading: Blank, at: Int where 0 <= it <= 5 }

test "any number of blank headings, anywhere in any file, change nothing" (
  columns: List<BlankColumn>,
) with scenarios {
  in_lab(() => {
    write_file(
      "reagents.csv",
      "{reagents_header}Beads,0,,\nEthanol 80%,,Deep,\nElution buffer,,,\n",
    )
    plain = run_command("{command()} --reagents reagents.csv")
    expect plain.exit_code == 0
    for name in ["schedule.csv", "deck.csv", "troughs.csv", "reagents.csv", "roster.csv"] {
      file = read_file(name) else panic("the lab has that file")
      var text = ""
      for number, line in file.lines() {
        var cells = line.split(',').list()
        for column in columns + columns {
          cells.insert(
            min(column.at, cells.size),
            if number == 0 { column.heading.typed } else { "x" },
          )
        }

        text += "{cells.join(",")}\n"
      }

      write_file(name, text)
    }

    expect run_command("{command()} --reagents reagents.csv") == plain
  })
}

test "ditto marks in a column of notes can't take a reagent off the sheet" with scenarios {
  in_lab(() => {
    write_file(
      "schedule.csv",
      """
        reagent,volume_per_channel_nl,channels,note
        Ethanol,200000,96,keep cold
        Enzyme,5000,96,"
        Beads,45000,96,"

        """,
    )
    expect run_command(command()) == stopped(2, [
      "schedule.csv, line 3: a quote mark joins this row to a later one: remove it, "
        + "or the line breaks in its cell",
    ])
  })
}

test "a ditto mark in the schedule isn't taken for a reagent" with scenarios {
  ditto = each(`""""`, "\u{201d}", "\u{3003}", "\u{2ba}")
  in_lab(() => {
    expect run_with("{schedule_header}Ethanol,200000,96\n{ditto},200000,96\n", plain_deck)
      == stopped(2, ["schedule.csv, line 3: reagent must have a letter or a digit"])
  })
}

test "a ditto mark in the deck or the list isn't taken for a reagent" with scenarios {
  in_lab(() => {
    expect run_with("{schedule_header}Beads,45000,96\n", deck_fixing(["Beads", "", "\u{3003}", ""]))
      == stopped(2, ["deck.csv, line 4: reagent must have a letter or a digit"])
    expect run_with(
      "{schedule_header}Beads,45000,96\n",
      plain_deck,
      lab_troughs,
      "{reagents_header}Beads,,,\n\u{3003},5000,,\n",
    ) == stopped(2, ["reagents.csv, line 3: reagent must have a letter or a digit"])
  })
}
