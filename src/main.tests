// What the tests in runs/ share: a simulated lab in which they run the real main, its files, and
// the answers that they expect. Each subject has a file there.
import server/scenarios {
  CommandResult, OutgoingCall, checkpoint, mail_relay_address, run_command, write_file,
}

pub const schedule_header = "reagent,volume_per_channel_nl,channels\n"
pub const positions_header = "reagent,volume_per_channel_nl,channels,position\n"
pub const reagents_header = "reagent,overage_nl,troughs,stock_nl\n"
pub const roster_header = "operator,email,start,end\n"

pub const example_schedule: [u8] = embed "../example/schedule.csv"
const example_deck: [u8] = embed "../example/deck.csv"
const example_troughs: [u8] = embed "../example/troughs.csv"

pub const beads_and_ethanol = "{schedule_header}Beads,45000,96\nEthanol,400000,96\n"
pub const plain_deck = "position,trough\nA1,Deep\nA2,Low profile\nB1,Deep\nB2,Low profile\n"

// The example's deck, with these cells in a reagent column. They're for A1, A2, B1 and B2.
pub fn deck_fixing(cells: [Str; 4]) -> Text {
  "position,trough,reagent\nA1,Deep,{cells[0]}\nA2,Low profile,{cells[1]}\n"
    + "B1,Deep,{cells[2]}\nB2,Low profile,{cells[3]}\n"
}

pub const lab_troughs = """
  trough,capacity_nl,dead_volume_nl
  Low profile,25000000,1200000
  Deep,100000000,4000000
  Deep PP,100000000,5000000
  Strip,2400000,80000

  """

// A roster's row, with its start and end counted from now.
pub fn shift_row(name: Str, start: Duration, end: Duration) -> Text {
  now = Moment.from_ms(checkpoint().at)
  "{name},{name.lower_ascii()}@lab.example,{now + start},{now + end}\n"
}

// Runs a scene that has the example's files and a relay. Ben is on shift.
pub fn in_lab(scene: fn()) {
  in_lab_with(["SMTP={mail_relay_address("smtp")}", "MAIL_FROM=robot@lab.example"], scene)
}

pub fn in_lab_with(settings: [Str], scene: fn()) {
  scenarios.run(
    main,
    autostart: false,
    settings: settings,
    files: [
      ("schedule.csv", example_schedule),
      ("deck.csv", example_deck),
      ("troughs.csv", example_troughs),
    ],
    () => {
      shifts = [shift_row("Ann", -9h, -1h), shift_row("Ben", -1h, 7h), shift_row("Cy", 7h, 15h)]
      write_file("roster.csv", roster_header + shifts.join(""))
      scene()
    },
  )
}

// The command line for the lab's files. The first two are their names.
pub fn command(
  schedule: Str = "schedule.csv",
  deck: Str = "deck.csv",
  overage: Int? = 2_000,
  has_roster: Bool = true,
) -> Text {
  var line = "'{schedule}' --deck '{deck}' --troughs troughs.csv"
  if overage is some(volume) { line += " --overage-nl {volume}" }
  if has_roster { line += " --roster roster.csv" }
  line
}

// Writes these files, and prints their sheet without mailing it. With no `troughs`, the trough
// types are the ones that the lab already has.
pub fn run_with(
  schedule: Str,
  deck: Str,
  troughs: Str? = none,
  reagents: Str? = none,
  overage: Int = 2_000,
  pour_step: Int? = none,
) -> CommandResult {
  var line = "{command(overage: overage)} --no-mail"
  write_file("schedule.csv", schedule)
  write_file("deck.csv", deck)
  if troughs is some(text) { write_file("troughs.csv", text) }
  if reagents is some(text) {
    write_file("reagents.csv", text)
    line += " --reagents reagents.csv"
  }

  if pour_step is some(volume) { line += " --pour-step-nl {volume}" }
  run_command(line)
}

// The fills were worked out by hand:
//   Ethanol 80%     2 * 96 * 202,000 + 4,000,000
//   Beads           96 * 47,000 + 1,200,000
//   Elution buffer  104 * 32,000 + 1,200,000
pub const example_sheet = """
  Deck setup sheet for schedule.csv

  Position  Reagent         Trough        Fill (nL)  Fill (mL)  Capacity (mL)
  A1        Ethanol 80%     Deep         42,784,000  42.784000     100.000000
  A2        Beads           Low profile   5,712,000   5.712000      25.000000
  B2        Elution buffer  Low profile   4,528,000   4.528000      25.000000

  Leave empty: B1

  Pour at least the fill, and no more than the capacity. Each fill covers the
  aspirations, 2,000 nL of overage per channel, and the dead volume.

  """

// What a sheet's closing advice says of the overage if there's a reagent list.
pub const own_overages = "the overage shown"

// A whole sheet, given the lines between its title and its closing advice.
pub fn sheet_with(instructions: Str, overage: Str = "2,000 nL of overage") -> Text {
  "Deck setup sheet for schedule.csv\n\n{instructions}\n\n"
    + "Pour at least the fill, and no more than the capacity. Each fill covers the\n"
    + "aspirations, {overage} per channel, and the dead volume.\n"
}

pub const mailed_to_ben = "deck-sheet: mailed the sheet to Ben <ben@lab.example>\n"

// Standard error, once the command has said these things.
pub fn said(messages: [Str]) -> Text { messages.map(message => "deck-sheet: {message}\n").join("") }

pub fn stopped(exit_code: Int, reasons: [Str]) -> CommandResult {
  CommandResult { exit_code, stderr: said(reasons) }
}

// A run that prints that sheet, with these warnings both on it and on standard error.
pub fn warned(warnings: [Str], sheet_text: Str) -> CommandResult {
  (title, some(rest)) = sheet_text.cut_text("\n\n") else panic("a blank line follows the title")
  CommandResult {
    stdout: "{title}\n\n{warnings.map(warning => "Warning: {warning}\n").join("")}\n{rest}",
    stderr: said(warnings),
  }
}

pub fn has_sheet(mail: OutgoingCall, sheet_text: Str) -> Bool {
  mail.body.replace("\r\n", "\n").contains(sheet_text)
}
